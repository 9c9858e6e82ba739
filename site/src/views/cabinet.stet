import icons { Icon }
import ../rules/goals { Goal }

pub view Introduction(goals: [Goal]) {
  <div class="introduction">
    <p><b>"You're the budget officer."</b>" Pick a year and a ministry, and move the sliders."</p>
    <a href="#cabinet">
      for goal in goals { <span class="pip" class.met={goal.is_met}></span> }
      <span class="score">
        "{goals.count(goal => goal.is_met)} of the cabinet's {goals.size} goals met"
      </span>
    </a>
  </div>
}

pub view Cabinet(goals: [Goal], has_originals: Bool) {
  <section class="panel cabinet" id="cabinet">
    <h2>"What the cabinet wants"</h2>
    if goals.all(goal => goal.is_met) {
      <p class="success">
        <b>"Every goal is met. Save this budget, and take it to parliament."</b>
      </p>
    } else if has_originals {
      <p class="muted">"One budget can do it all. It helps to build first what earns its keep."</p>
    }
    <ul>
      for goal in goals {
        <li class.met={goal.is_met}>
          <span class="mark" role="img" aria-label={if goal.is_met { "Met" } else { "Not met" }}>
            if goal.is_met { <Icon name={icons.check}/> }
          </span>
          <div><b>{goal.wish}</b><p class="muted">{goal.standing}</p></div>
        </li>
      }
    </ul>
  </section>
}
