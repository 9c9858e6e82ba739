import icons { Icon }
import widgets/shortcuts
import widgets/tooltips
import ./state/draft
import ./views/planner { Planner }
import ./views/toolbar { Toolbar }

type Command = undo | redo

const commands = [
  shortcuts.Command { id: Command.undo, label: "Undo", keys: "mod+z" },
  shortcuts.Command { id: Command.redo, label: "Redo", keys: "mod+shift+z" },
]

var listener = shortcuts.Listener()

fn run(command: Command) {
  match command {
    :undo => draft.undo()
    :redo => draft.redo()
  }
}

view Page() {
  <div on.keydown={if @listener.press(event, commands) is some(command) { run(command) }}>
    <header class="masthead">
      <Icon name={icons.tree_palm}/>
      <hgroup>
        <h1>"Island Budget, Five Years On"</h1>
        <p>"Divide Motuvai's free money, and see what each choice claims from the years after."</p>
      </hgroup>
      <Toolbar/>
    </header>
    <main><Planner/></main>
    <tooltips.Tooltips/>
  </div>
}
