import icons { Icon }
import ../rules/plan { Plan }
import ../rules/replacement { Replacement }
import ../state/desk
import ./save_dialog { SaveDialog }
import ./unsaved_work { may_replace_desk }

action start_afresh() {
  skip if running

  no_choices = Replacement.choices_of(Plan())
  if await may_replace_desk(no_choices) { desk.open(no_choices) }
}

pub view Toolbar() {
  var is_saving = false

  <div class="row toolbar">
    <button
      class="icon"
      aria-label="Undo"
      data-tip="Undo"
      disabled={not desk.can_undo}
      on.click={desk.undo()}
    >
      <Icon name={icons.undo_2}/>
    </button>
    <button
      class="icon"
      aria-label="Redo"
      data-tip="Redo"
      disabled={not desk.can_redo}
      on.click={desk.redo()}
    >
      <Icon name={icons.redo_2}/>
    </button>
    <button disabled={not desk.plan.has_choices()} on.click={start_afresh()}>"Start afresh"</button>
    <button on.click={@is_saving = true}><Icon name={icons.save}/>"Save budget"</button>
  </div>
  if @is_saving { <SaveDialog on.close={@is_saving = false}/> }
}
