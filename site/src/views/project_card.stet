// One project's terms, where it stands, and what's paid toward it this year.
import ../rules/figures { Terms }
import ../rules/money { Money, dollars }
import ../rules/nation { Year, calendar_year, last_year }
import ../rules/plan { Choice, Pledge }
import ../rules/projects { Project, purpose }
import ../rules/works { Stage, Works, opening_year, works_in }
import ../state/desk
import ./slider { Slider }

pub table stage_label(stage: Stage) -> Str {
  :proposed => "Proposed"
  :waiting  => "Part funded"
  :building => "Being built"
  :open     => "Open"
}

pub view ProjectCard(year: Year, works: Works) {
  project = works.project

  <article class="lever ink-buildings" data-project={project.name} tabindex="-1">
    <header>
      <h3>{project.title}</h3>
      <span
        class="badge"
        class.warning={works.stage == :waiting}
        class.primary={works.stage == :building}
        class.success={works.stage == :open}
      >
        {stage_label(works.stage)}
      </span>
    </header>
    <p class="muted">{purpose(project)}</p>
    <TermsList project={project} terms={works.terms}/>
    if works.shortfall() + works.local_payment > 0 { <Payment year={year} works={works}/> }
    <p class="progress">
      <span class.warning={works.stage == :waiting}>{progress(works)}</span>
      if works_in(desk.plan, project, last_year).local_paid > 0 {
        <button class="link" aria-label="Drop {project.title}" on.click={desk.drop(project)}>
          "Drop"
        </button>
      }
    </p>
  </article>
}

view TermsList(project: Project, terms: Terms) {
  <dl>
    if project.donor is some(donor) {
      <dt>"Our match"</dt><dd>{dollars(terms.local_cost)}</dd>
      <dt>"{donor} gives"</dt><dd>{dollars(terms.grant)}</dd>
    } else {
      <dt>"Our cost"</dt><dd>{dollars(terms.local_cost)}</dd>
      <dt>"Donor"</dt><dd>"None"</dd>
    }
    <dt>"Running it, each year"</dt><dd>{dollars(terms.running_cost)}</dd>
    <dt>"Upkeep, each year"</dt><dd>{dollars(terms.upkeep)}</dd>
    if terms.earnings > 0 {
      <dt>"It earns, each year"</dt><dd class="success">{dollars(terms.earnings)}</dd>
    }
  </dl>
}

fn payment(project: Project, amount: Money) -> Choice {
  :fund(project, Pledge.of(amount) else panic("no project needs more than the largest pledge"))
}

view Payment(year: Year, works: Works) {
  needed = works.shortfall() + works.local_payment

  // A slider can only stand on its steps, so they're finer for amounts that lie between the usual.
  step = if needed.units % 10 == 0 and works.local_payment.units % 10 == 0 { 10 } else { 1 }

  <div class="payment">
    <b>"Pay {dollars(works.local_payment)} in {calendar_year(year)}"</b>
    <button
      class="small"
      aria-label="Fund in full: {works.project.title}"
      disabled={works.shortfall() == 0}
      on.click={desk.choose(year, payment(works.project, needed))}
    >
      "Fund in full"
    </button>
  </div>
  <Slider
    aria-label="Payment for {works.project.title}"
    aria-valuetext={dollars(works.local_payment)}
    min="0"
    max={needed.units}
    step={step}
    position={works.local_payment.units}
    on.slide={desk.slide(year, payment(works.project, Money.units(value)))}
    on.finish={desk.end_slide()}
  />
}

fn progress(works: Works) -> Text {
  build_years = works.terms.build_years
  opens = opening_year(desk.plan, works.project).map(year => calendar_year(year))
  short = "{dollars(works.shortfall())} short"
  match (works.stage, opens) {
    (:waiting, none) if works.project.donor is none => "{short}, so work can't start."
    (:waiting, none) => "{short}, so the donor pays nothing."
    (_, none) => "Takes {build_years.with_noun("year", "years")} to build."
    (:proposed | :waiting, some(year)) => "Work starts in {year - build_years}. Opens in {year}."
    (:building, some(year)) => "Opens in {year}, and the bills begin."
    (:open, some(year)) => "Open from {year}."
  }
}
