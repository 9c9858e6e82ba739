import icons { Icon }
import widgets/dialog
import widgets/tabs
import widgets/toasts
import widgets/tooltips
import ./rules/nation { budget_years }
import ./state/desk
import ./state/saved
import ./state/scenario
import ./state/selection { Screen }
import ./views/accounts_screen { AccountsScreen }
import ./views/damage_notices { DeskNotice, ShelfNotice }
import ./views/double_press { ignore_double_presses }
import ./views/fall_form { FallNotice }
import ./views/figures_screen { FiguresScreen }
import ./views/plan_screen { PlanScreen }
import ./views/refusal_notice { RefusalNotice }
import ./views/save_dialog
import ./views/stress_test { StressTest }
import ./views/toolbar { Toolbar }
import ./views/undo_keys { press_on_page }

// Deleting can't be undone, so it always waits for a yes.
claim before saved.delete(_) { dialog.confirm returned true }
claim before saved.delete_unreadable(_) { dialog.confirm returned true }

// Nor can saving over a budget, and the yes has to be to losing that very one.
claim before saved.save(_, replacing) {
  if replacing is some(lost) { save_dialog.may_replace(lost) returned true }
}

// Undo doesn't outlast the tab, so work that's only on the desk is never replaced without a yes.
claim before desk.open(replacement) {
  desk.would_lose_only_copy(replacement) returned false or dialog.confirm returned true
}

view Page() {
  <div on.mount={ignore_double_presses()} on.keydown={press_on_page(event)}>
    <Masthead/>
    <main>
      <tabs.Panel id="screens">
        <DeskNotice/>
        if selection.screen != :figures { <RefusalNotice/> }
        if selection.screen == :stress_test { <ShelfNotice/> }
        if selection.screen is :plan | :accounts { <FallNotice/> }
        match selection.screen {
          :plan => <PlanScreen/>
          :accounts => <AccountsScreen
            years={desk.years[..budget_years]}
            fall={scenario.applied_fall}
            precision={selection.precision}
          />
          :stress_test => <StressTest/>
          :figures => <FiguresScreen/>
        }
      </tabs.Panel>
    </main>
    <dialog.ConfirmDialog/>
    <toasts.ToastList/>
    <tooltips.Tooltips/>
  </div>
}

view Masthead() {
  <header class="masthead">
    <Icon name={icons.tree_palm}/>
    <hgroup>
      <h1>"Island Budget, Five Years On"</h1>
      <p>"Divide Motuvai's free money, and see what each choice claims from the years after."</p>
    </hgroup>
    <tabs.Tabs
      id="screens"
      aria-label="Screens"
      items={Screen.all}
      selected={selection.screen}
      on.select={selection.show_screen(value)}
    >
      view label(screen) { {screen.label} }
    </tabs.Tabs>
    <Toolbar/>
  </header>
}
