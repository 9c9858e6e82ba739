// A row for each choice, with what it costs in each year.
import fields
import extra/data_table
import ../rules/accounts { Accounts }
import ../rules/money { Money, amount_text }
import ../rules/nation { Year, all_years, calendar_year, team_size }
import ../rules/plan { Plan }
import ../rules/trails { Legacy, Trail }
import ./chart_parts { Ink, Swatch }
import ./year_table { one_page, year_columns, year_of }

// The total has no ink.
data Row { label: Text, ink: Ink?, chosen_in: Year? = none, costs: List<Money>, later: Text = "" }
Row is fields.Fields

fn describe(plan: Plan, trail: Trail) -> (Text, Ink) {
  match trail.cause {
    :project(project) => (project.title, :buildings)
    :hiring(ministry) => {
      people = plan.teams_hired(ministry, trail.year) * team_size
      ("Hire {people} {ministry.staff}", :staff)
    }
    :skipping(ministry) => {
      percent = 100 - plan.upkeep_percent(ministry, trail.year)
      ("Skip {percent}% of {ministry.name} upkeep", :upkeep)
    }
  }
}

fn legacy_text(legacy: Legacy) -> Text {
  match legacy {
    :nothing => ""
    :yearly(cost) => "{amount_text(cost)} a year"
    :repair_bill(cost, year) => "{amount_text(cost)} in {calendar_year(year)}"
    :never_built => "Never built"
  }
}

fn rows(plan: Plan, years: [Accounts]) -> List<Row> {
  var found = trails.trails(plan).map(trail => {
    (label, ink) = describe(plan, trail)
    later = legacy_text(trail.legacy(plan))
    Row { label, ink, chosen_in: trail.year, costs: trail.costs, later }
  })

  interest = all_years.map(year => years[year].commitments.interest)
  if interest.sum() > 0 {
    found.push(Row { label: "Interest on the overdraft", ink: :interest, costs: interest })
  }

  if found.is_empty() { return [] }
  totals = all_years.map(year => found.sum(row => row.costs[year]))
  found + [Row { label: "All together", ink: none, costs: totals }]
}

pub view TrailTable(plan: Plan, years: [Accounts]) {
  live columns = [data_table.column("label", "Choice", sortable: false)]
    + year_columns()
    + [data_table.column("later", "Later", sortable: false, numeric: true)]
  live table = data_table.table(
    rows(plan, years),
    row => "{row.label} {row.chosen_in else 0}",
    @columns,
    one_page,
  )

  <section class="panel trails">
    <h2>"Each choice, followed forward"</h2>
    <p class="muted">
      "In $ millions, with the year of the choice outlined. A minus is a saving or a gain."
    </p>
    <data_table.Table
      table={@table}
      label="Choices and their costs"
      empty="Hire someone, fund a building or skip some upkeep, and it will show here."
      cards={false}
      class="pin-first amounts"
    >
      view cell(row, field) { <Cell row={row} field={field}/> }
    </data_table.Table>
  </section>
}

view Cell(row: Row, field: Str) {
  match (year_of(field), row.ink) {
    (some(year), none) => <b>{amount_text(row.costs[year])}</b>
    (some(year), some(ink)) => if row.costs[year] != 0 {
      <span
        class="cost ink-{ink.name}"
        class.chosen={row.chosen_in == year}
        class.gain={row.costs[year] < 0}
      >
        {amount_text(row.costs[year])}
      </span>
    }
    (none, _) if field == "later" => <span class="muted">{row.later}</span>
    (none, none) => <b>{row.label}</b>
    (none, some(ink)) => <span><Swatch ink={ink}/>{row.label}</span>
  }
}
