import icons { Icon }
import widgets/tooltips
import ./state/draft
import ./views/share_chart { ShareChart }

view Page() {
  <div>
    <header class="masthead">
      <Icon name={icons.tree_palm}/>
      <hgroup>
        <h1>"Island Budget, Five Years On"</h1>
        <p>"Divide Motuvai's free money, and see what each choice claims from the years after."</p>
      </hgroup>
    </header>
    <main><ShareChart years={draft.years}/></main>
    <tooltips.Tooltips/>
  </div>
}
