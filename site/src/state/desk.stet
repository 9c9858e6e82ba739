// The plan that's on the desk. It's kept in the browser after every change.
import storage
import extra/undo { History }
import ../rules/accounts { forecast }
import ../rules/examples
import ../rules/figures { Figure, Value }
import ../rules/nation { Year }
import ../rules/plan { Choice, Plan }
import ../rules/projects { Project }
import ../rules/replacement { Replacement, loses_only_copy }
import ../rules/stored_text { read_exactly }
import ./saved
import ./scenario

// The key is older than the name "desk", and stays so that stored plans still open.
live store = storage.slot(
  "draft",
  examples.ministers_draft(),
  from_text: read_exactly<Plan>,
  shows_notice: false,
  on.outside_change: forget_history(),
)

var history = History<Plan>.new()

// The plan as it was before the slider that's now being moved, so that a whole drag is one step.
var before_slide: Plan? = none

pub live plan = @store.value
pub live is_unreadable = @store.is_unreadable
pub live has_failed = @store.has_failed
pub live years = forecast(@plan, scenario.applied_fall)

live has_slid = @before_slide is some(before) and before != @plan
pub live can_undo = @history.can_undo() or @has_slid
pub live can_redo = @history.can_redo() and not @has_slid

pub fn slide(year: Year, choice: Choice) {
  if @before_slide is none { @before_slide = @plan }
  @store.change(it => it.choose(year, choice))
}

pub fn end_slide() {
  before = replace(edit @before_slide, none) else return
  if before != @plan { @history.record(before) }
}

pub fn choose(year: Year, choice: Choice) { change(it => it.choose(year, choice)) }

pub fn drop(project: Project) { change(it => it.drop(project)) }

pub fn set_figure(figure: Figure, value: Value) {
  proved require figure.allows(value)

  change(it => it.set_figure(figure, value))
}

pub fn would_lose_only_copy(replacement: Replacement) -> Bool {
  claim result == loses_only_copy(@plan, replacement.applied_to(@plan), saved.budgets)

  loses_only_copy(@plan, replacement.applied_to(@plan), saved.budgets)
}

pub fn read_again() { @store.read_again() }

pub fn open(replacement: Replacement) { change(it => it = replacement.applied_to(it)) }

// A step stores a whole plan, so it starts from the newest, even if this tab didn't hear of that.
fn begin_step() -> Plan {
  read_again()
  end_slide()
  copy @plan
}

fn change(make_change: fn(edit Plan)) {
  var next = begin_step()
  @history.change(edit next, make_change)
  put(next)
}

pub fn undo() {
  var next = begin_step()
  if @history.undo(edit next) { put(next) }
}

pub fn redo() {
  var next = begin_step()
  if @history.redo(edit next) { put(next) }
}

// After a refused write the slot stops following other tabs, and its `set` would erase their work.
fn put(next: Plan) { @store.change(it => it = copy next) }

// Otherwise an Undo here would erase what was done in another tab.
fn forget_history() {
  @history.clear()
  @before_slide = none
}
