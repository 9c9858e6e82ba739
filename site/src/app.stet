import icons { Icon }
import widgets/tooltips
import ./views/planner { Planner }

view Page() {
  <div>
    <header class="masthead">
      <Icon name={icons.tree_palm}/>
      <hgroup>
        <h1>"Island Budget, Five Years On"</h1>
        <p>"Divide Motuvai's free money, and see what each choice claims from the years after."</p>
      </hgroup>
    </header>
    <main><Planner/></main>
    <tooltips.Tooltips/>
  </div>
}
