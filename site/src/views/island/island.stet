// A picture of the nation in one year of the plan. A click on a district picks its ministry, which
// the ministries' tabs do for the keyboard.
import ../../rules/accounts { Accounts }
import ../../rules/ministries
import ../../rules/money { Money, dollars }
import ../../rules/nation { Ministry, calendar_year, team_size }
import ../../rules/plan { Plan }
import ../../rules/projects { Project }
import ../../rules/works { Works }
import ../project_card { stage_label }
import ./buildings { Building, Crane, Fence, OldHouse }
import ./scenery { Scenery, TunaBoat }

const income_per_boat: Money = 3.00

// So many fit on the horizon, half of them on each side of the mountain.
const most_boats = 14

table plot(project: Project) -> (Int, Int) {
  :hospital => (440, 152)
  :clinic   => (548, 119)
  :school   => (148, 146)
  :stadium  => (210, 146)
  :airport  => (138, 234)
  :seawall  => (96, 290)
  :solar    => (284, 218)
  :water    => (322, 260)
  :wharf    => (538, 256)
  :market   => (462, 244)
}

// Where a ministry's old buildings are, and then its sign.
table district(ministry: Ministry) -> ((Int, Int), (Int, Int)) {
  :health    => ((386, 152), (416, 168))
  :education => ((94, 150), (150, 164))
  :transport => ((72, 238), (128, 259))
  :utilities => ((250, 260), (284, 277))
  :fisheries => ((410, 244), (434, 261))
}

pub view Island(plan: Plan, year: Accounts, selected: Ministry, on.select: Ministry) {
  <svg viewBox="0 0 600 350" role="img" aria-label={description(year)}>
    <Scenery/>
    <g data-tip="Fishing licenses bring {dollars(year.revenue.fishing)}">
      for i in 0..min(year.revenue.fishing.units / income_per_boat.units, most_boats) {
        <TunaBoat x={28 + i * 34 + i / (most_boats / 2) * 80} y={70 + i % 2 * 8}/>
      }
    </g>
    for ministry in Ministry.all {
      <g
        role="presentation"
        class="district"
        class.selected={ministry == selected}
        data-ministry={ministry.name}
        on.click={on.select(ministry)}
      >
        <District plan={plan} year={year.year} ministry={ministry}/>
      </g>
    }
  </svg>
}

fn description(year: Accounts) -> Text {
  open = year.works.count(it => it.stage == :open).with_noun("new building", "new buildings")
  rising = year.works.count(it => it.stage == :building)
  "The island in {calendar_year(year.year)}, with {open} open and {rising} being built"
}

view District(plan: Plan, year: Int, ministry: Ministry) {
  (house, sign) = district(ministry)
  repairs = ministries.repairs_to_come(plan, ministry, year)
  hired = ministries.teams_hired_before(plan, ministry, year + 1) * team_size
  condition = if repairs > 0 {
    "Run down, with {dollars(repairs)} of repairs to come"
  } else {
    "In good repair"
  }

  <g class="house" transform="translate({house.0} {house.1})" data-tip="{condition}">
    <OldHouse is_run_down={repairs > 0}/>
  </g>
  for works in ministries.works_of(plan, ministry, year) key works.project { <Plot works={works}/> }
  <g class="sign" transform="translate({sign.0} {sign.1})" data-tip="{hired} new {ministry.staff}">
    <rect x="-50" y="-10" width="100" height="20" rx="10"/>
    <text y="4">
      if hired > 0 { "{ministry.title} +{hired}" } else { {ministry.title} }
    </text>
  </g>
}

view Plot(works: Works) {
  (x, y) = plot(works.project)

  <g
    data-plot={works.project.name}
    transform="translate({x} {y})"
    data-tip="{works.project.title}: {stage_label(works.stage)}"
  >
    <g class="stage-{works.stage.name}"><Building project={works.project}/></g>
    if works.stage == :waiting { <Fence/> }
    if works.stage == :building { <Crane/> }
  </g>
}
