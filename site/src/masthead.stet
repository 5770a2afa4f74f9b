import icons { Icon }
import ./workspace

pub view Masthead() {
  <header>
    <h1><Icon name={icons.satellite}/>"Orbiter Recorder Timeline"</h1>
    <div class="row">
      <button
        class="ghost icon"
        aria-label="Undo"
        data-tip="Undo"
        disabled={not workspace.can_undo}
        on.click={workspace.step_back()}
      >
        <Icon name={icons.undo_2}/>
      </button>
      <button
        class="ghost icon"
        aria-label="Redo"
        data-tip="Redo"
        disabled={not workspace.can_redo}
        on.click={workspace.step_forward()}
      >
        <Icon name={icons.redo_2}/>
      </button>
    </div>
  </header>
  if workspace.is_unreadable {
    <p class="alert warning" role="alert">
      "Your saved plan couldn't be read, so this is the sample."
    </p>
  }
}
