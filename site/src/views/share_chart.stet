// The free share of each year's revenue, with what earlier choices have taken from it on top.
import ../rules/accounts { Accounts }
import ../rules/handover { once_all_open }
import ../rules/money { Money, dollars, share }
import ../rules/nation { budget_years, calendar_year }
import ./chart_parts { Gridlines, Ink, Swatch }
import ./scale { Scale }

const right = 536.0
const bar_width = 54.0

// A share that's longer than "−100.0%" would run into the next column's.
const longest_share = 7

fn left_of(scale: Scale) -> F64 { max(44.0, scale.label_width(1)) }

table Part      | label: Str             | ink: Ink {
  free          | "Free"                 | :free
  salaries      | "New salaries"         | :staff
  running_costs | "New running costs"    | :buildings
  repairs       | "Repairs"              | :upkeep
  interest      | "Interest"             | :interest
  short         | "Bills beyond revenue" | :short
}

// `low` and `high` are percentages of the year's revenue.
data Band { key part: Part, amount: Money, low: F64, high: F64 }

fn band(year: Accounts, part: Part, base: Money, amount: Money) -> Band {
  revenue = year.revenue.total()
  Band { part, amount, low: share(base, revenue), high: share(base + amount, revenue) }
}

// The commitments stand on the free money. If that's negative, they begin below the axis, and the
// part that's beyond the revenue is outlined.
fn bands(year: Accounts) -> List<Band> {
  free = year.free_money()
  taken = year.commitments
  var found = List<Band>(), base = free
  for (part, amount) in [
    (Part.salaries, taken.salaries),
    (Part.running_costs, taken.running_costs),
    (Part.repairs, taken.repairs),
    (Part.interest, taken.interest),
  ] {
    found.push(band(year, part, base, amount))
    base += amount
  }

  found.push(if free < 0 { band(year, :short, free, -free) } else { band(year, :free, 0, free) })
  found.filter(it => it.amount > 0)
}

fn Band.text(self) -> Text { "{@part.label}: {dollars(@amount)}" }

fn summary(year: Accounts) -> Text {
  amounts = bands(year).sorted_by(it => Int(it.part)).map(it => it.text())
  "{calendar_year(year.year)}. {amounts.join(". ")}."
}

fn headline(years: [Accounts]) -> Text {
  (first, last) = (years[0], years[budget_years])
  (from, to) = (first.free_share_text(), last.free_share_text())
  if from == to { return "The free share ends where it began, at {to}" }
  verb = if last.free_share() < first.free_share() { "shrinks" } else { "grows" }
  "The free share {verb} from {from} to {to}"
}

fn under_way_note(handed_on: Accounts) -> Text? {
  all_open = once_all_open(handed_on)
  var names = all_open.under_way.map(project => project.title)
  last = try names.pop()
  (buildings_are, they_are) = if names.is_empty() {
    ("{last} is", "it's")
  } else {
    ("{names.join(", the ")} and the {last} are", "they're")
  }

  "The {buildings_are} still under way in {calendar_year(handed_on.year)}, and the free share is "
    + "{all_open.free_share_text()} once {they_are} open."
}

pub view ShareChart(years: [Accounts]) {
  live all_bands = years.flat_map(year => bands(year))
  live scale = Scale(@all_bands.flat_map(it => [it.low, it.high]), 10.0, 176.0)
  live shares_fit = years.all(year => year.free_share_text().char_count() <= longest_share)

  <section class="panel share-chart">
    <h2>{headline(years)}</h2>
    <p class="muted">"That's the part of revenue left once the bills that can't wait are paid."</p>
    <svg viewBox="0 0 540 234" role="group" aria-label="The free share in each year">
      <Gridlines scale={@scale} left={left_of(@scale)} right={right}>
        view label(tick) {
          if tick < 0 { "−{-tick}%" } else { "{tick}%" }
        }
      </Gridlines>
      for year in years key year.year {
        <Column year={year} scale={@scale} has_share={@shares_fit}/>
      }
    </svg>
    if not @shares_fit { <ShareList years={years}/> }
    <ul class="legend">
      for part in Part.all {
        if @all_bands.any(it => it.part == part) { <li><Swatch ink={part.ink}/>{part.label}</li> }
      }
    </ul>
    if under_way_note(years[budget_years]) is some(note) { <p class="under-way">{note}</p> }
  </section>
}

view ShareList(years: [Accounts]) {
  <ul class="share-list">
    for year in years key year.year {
      <li>
        "{calendar_year(year.year)} "
        <b class.danger={year.free_money() < 0}>{year.free_share_text()}</b>
      </li>
    }
  </ul>
}

view Column(year: Accounts, scale: Scale, has_share: Bool) {
  left = left_of(scale)
  middle = left + (right - left) / F64(budget_years + 1) * (F64(year.year) + 0.5)

  <g
    data-year={calendar_year(year.year)}
    tabindex="0"
    role="group"
    aria-label={summary(year)}
    data-tip={summary(year)}
  >
    for it in bands(year) {
      <rect
        class="band ink-{it.part.ink.name}"
        x={middle - bar_width / 2.0}
        y={scale.y(it.high)}
        width={bar_width}
        height={scale.y(it.low) - scale.y(it.high)}
        data-tip={it.text()}
      />
    }
    if has_share {
      <text class="share" class.negative={year.free_money() < 0} x={middle} y="198">
        {year.free_share_text()}
      </text>
    }
    <text class="year" x={middle} y="216">"{calendar_year(year.year)}"</text>
    if year.year == budget_years { <text class="year" x={middle} y="231">"handed on"</text> }
  </g>
}
