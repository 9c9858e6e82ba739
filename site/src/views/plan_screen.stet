// The screen on which the free money is divided.
import widgets/tabs
import ../rules/accounts { Accounts }
import ../rules/goals { goals }
import ../rules/money { dollars }
import ../rules/nation { all_years, calendar_year }
import ../state/desk
import ../state/selection
import ./cabinet { Cabinet, Introduction }
import ./island/postcard { Postcard }
import ./ministry_choices { MinistryChoices }
import ./purse { Purse }
import ./share_chart { ShareChart }
import ./trail_table { TrailTable }

pub view PlanScreen() {
  live standing = goals(desk.plan)

  <Introduction goals={@standing}/>
  <div class="plan-screen">
    // The year mustn't change under someone who is making a choice.
    <section
      class="panel"
      on.pointerdown={selection.stop_playing()}
      on.focusin={selection.stop_playing()}
    >
      <tabs.Tabs
        id="years"
        class="tiles"
        aria-label="Budget year"
        items={all_years}
        selected={selection.year}
        on.select={selection.show_year(value)}
      >
        view label(year) { <YearLabel year={desk.years[year]}/> }
      </tabs.Tabs>
      <tabs.Panel id="years">
        <Purse year={desk.years[selection.year]}/>
        <MinistryChoices year={selection.year} ministry={selection.ministry}/>
      </tabs.Panel>
    </section>
    <div class="outlook"><Postcard/><ShareChart years={desk.years}/></div>
    <TrailTable plan={desk.plan} years={desk.years}/>
    <Cabinet goals={@standing} has_originals={desk.plan.has_originals()}/>
  </div>
}

view YearLabel(year: Accounts) {
  <b>"{calendar_year(year.year)}"</b>
  if year.is_overdrawn() {
    <small class="danger">"Overdrawn"</small>
  } else if year.deficit() > 0 {
    <small class="warning">"{dollars(year.deficit())} deficit"</small>
  } else {
    <small>"{dollars(year.surplus())} left"</small>
  }
}
