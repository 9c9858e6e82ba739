// The island's picture, with its title and a button that plays the years through.
import icons { Icon }
import ../../rules/nation { calendar_year }
import ../../state/desk
import ../../state/selection
import ./island { Island }

pub view Postcard() {
  <section class="panel postcard">
    <header>
      <h2>"Motuvai in {calendar_year(selection.year)}"</h2>
      <button
        class="small"
        on.click={if selection.play.running { selection.stop_playing() } else { selection.play() }}
      >
        if selection.play.running {
          <Icon name={icons.square}/>"Stop"
        } else {
          <Icon name={icons.play}/>"Play five years"
        }
      </button>
    </header>
    <Island
      plan={desk.plan}
      year={desk.years[selection.year]}
      selected={selection.ministry}
      on.select={selection.show_ministry(value)}
    />
  </section>
}
