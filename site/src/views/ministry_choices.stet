// The ministries' shares of one year's free money, and the controls for one of them.
import widgets/tabs
import ../rules/ministries { allocation }
import ../rules/money { dollars }
import ../rules/nation { Ministry, Year, calendar_year, repair_delay, team_size }
import ../rules/plan { max_teams }
import ../state/desk
import ../state/selection
import ./project_card { ProjectCard }
import ./slider { Slider }

pub view MinistryChoices(year: Year, ministry: Ministry) {
  <tabs.Tabs
    id="ministries"
    class="tiles quiet"
    aria-label="Ministry"
    items={Ministry.all}
    selected={ministry}
    on.select={selection.show_ministry(value)}
  >
    view label(it) {
      <b>{it.title}</b>
      <small>{dollars(allocation(desk.plan, it, year).total())}</small>
    }
  </tabs.Tabs>
  <tabs.Panel id="ministries">
    <div class="levers" key={(year, ministry)}>
      <Hiring year={year} ministry={ministry}/>
      <Upkeep year={year} ministry={ministry}/>
      for works in ministries.works_of(desk.plan, ministry, year) key works.project {
        <ProjectCard year={year} works={works}/>
      }
    </div>
  </tabs.Panel>
}

view Hiring(year: Year, ministry: Ministry) {
  teams = desk.plan.teams_hired(ministry, year)
  cost = dollars(allocation(desk.plan, ministry, year).hiring)
  people = if teams == 0 { "no {ministry.staff}" } else { "{teams * team_size} {ministry.staff}" }

  <div class="lever ink-staff">
    <header><h3>"Hire {people}"</h3><b>{cost}</b></header>
    <Slider
      aria-label="Hiring"
      aria-valuetext={people}
      min="0"
      max={max_teams}
      position={teams}
      on.slide={desk.slide(year, :hire(ministry, value))}
      on.finish={desk.end_slide()}
    />
    <p>
      if teams == 0 {
        "A team of {team_size} costs {dollars(desk.plan.team_salary(ministry))}, every year."
      } else {
        "Their pay takes {cost} from each later year."
      }
    </p>
  </div>
}

view Upkeep(year: Year, ministry: Ministry) {
  percent = desk.plan.upkeep_percent(ministry, year)
  bill = ministries.repairs(desk.plan, ministry, year + repair_delay)

  <div class="lever ink-upkeep">
    <header>
      <h3>"Do {percent}% of the upkeep"</h3>
      <b>{dollars(allocation(desk.plan, ministry, year).upkeep)}</b>
    </header>
    <Slider
      aria-label="Upkeep"
      aria-valuetext="{percent}%"
      min="0"
      max="100"
      step="10"
      position={percent}
      on.slide={desk.slide(year, :maintain(ministry, value))}
      on.finish={desk.end_slide()}
    />
    <p class.warning={bill > 0}>
      if bill == 0 {
        "Keeps {ministry.estate} sound."
      } else {
        "Brings {dollars(bill)} of repairs in {calendar_year(year + repair_delay)}."
      }
    </p>
  </div>
}
