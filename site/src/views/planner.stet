// The screen on which the free money is divided.
import widgets/tabs
import ../rules/accounts { Accounts }
import ../rules/goals { goals }
import ../rules/money { dollars }
import ../rules/nation { all_years, calendar_year }
import ../state/draft
import ../state/selection
import ./cabinet { Cabinet, Introduction }
import ./island/postcard { Postcard }
import ./ministry_desk { MinistryDesk }
import ./purse { Purse }
import ./share_chart { ShareChart }
import ./trail_table { TrailTable }

pub view Planner() {
  live standing = goals(draft.plan)

  <Introduction goals={@standing}/>
  <div class="planner">
    // The year mustn't change under someone who is making a choice.
    <section
      class="panel desk"
      on.pointerdown={selection.stop_playing()}
      on.focusin={selection.stop_playing()}
    >
      <tabs.Tabs
        id="years"
        class="tiles"
        aria-label="Budget year"
        items={all_years}
        selected={selection.year}
        on.select={selection.show_year(value)}
      >
        view label(year) { <YearLabel year={draft.years[year]}/> }
      </tabs.Tabs>
      <tabs.Panel id="years">
        <Purse year={draft.years[selection.year]}/>
        <MinistryDesk year={selection.year} ministry={selection.ministry}/>
      </tabs.Panel>
    </section>
    <div class="outlook"><Postcard/><ShareChart years={draft.years}/></div>
    <TrailTable plan={draft.plan} years={draft.years}/>
    <Cabinet goals={@standing} has_originals={draft.plan.has_originals()}/>
  </div>
}

view YearLabel(year: Accounts) {
  <b>"{calendar_year(year.year)}"</b>
  if year.is_overdrawn() {
    <small class="danger">"Overdrawn"</small>
  } else if year.deficit() > 0 {
    <small class="warning">"{dollars(year.deficit())} deficit"</small>
  } else {
    <small>"{dollars(year.surplus())} left"</small>
  }
}
