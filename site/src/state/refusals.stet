// The entries that were refused. They're kept here, since a field goes when its screen does.
import ../rules/figures { Figure, Value }
import ../rules/typed_figure { Refusal }
import ./desk

// `kept` is the value that the figure was left with. `is_recent` says that it was refused on the
// latest visit to Figures.
pub data Refused { key figure: Figure, why: Refusal, kept: Value, is_recent: Bool = true }

var standing: List<Refused> = []

pub live recent = @standing.filter(it => it.is_recent)

pub fn of(figure: Figure) -> Refusal? { @standing.first_where(it => it.figure == figure)?.why }

pub fn add(figure: Figure, why: Refusal) {
  forget(figure)
  @standing.push(Refused { figure, why, kept: desk.plan.figures().get(figure) })
}

pub fn forget(figure: Figure) { @standing.retain(it => it.figure != figure) }

pub fn begin_visit() {
  for edit it in @standing { it.is_recent = false }
}

// A refusal is old news once Undo, or anything else, has changed the figure.
task forget_changed {
  restart on desk.plan.figures()

  @standing.retain(it => it.kept == desk.plan.figures().get(it.figure))
}
