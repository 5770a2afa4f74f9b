import icons { Icon }
import uploads
import widgets/menus
import ./changes
import ./help { Help }
import ./plan_files
import ./saving
import ./scenarios { Scenario }
import ./unread_save { UnreadSave }

pub view Masthead() {
  var shows_help = false

  <header>
    <h1><Icon name={icons.satellite}/>"Orbiter Recorder Timeline"</h1>
    <p class="tagline">"A Mars orbiter gathers data faster than it can send it home."</p>
    <div class="row">
      <Tool
        label="Undo"
        icon={icons.undo_2}
        disabled={not changes.can_undo}
        on.click={changes.undo()}
      />
      <Tool
        label="Redo"
        icon={icons.redo_2}
        disabled={not changes.can_redo}
        on.click={changes.redo()}
      />
      <PlanButtons/>
      <Tool label="Help" icon={icons.circle_question_mark} on.click={@shows_help = true}/>
    </div>
  </header>
  <UnreadSave/>
  <plan_files.Question/>
  if @shows_help { <Help on.close={@shows_help = false}/> }
}

view PlanButtons() {
  <menus.Menu class="ghost">
    view label() { "Start from" <Icon name={icons.chevron_down}/> }
    for scenario in Scenario.all {
      <menus.MenuItem on.click={plan_files.start_from(scenario.plan())}>
        {scenario.label}
      </menus.MenuItem>
    }
  </menus.Menu>
  <uploads.FileButton
    class="ghost icon"
    aria-label="Open a plan"
    data-tip="Open a plan"
    accept=".json"
    multiple={false}
    on.files={for file in value { plan_files.open(file) }}
  >
    <Icon name={icons.folder_open}/>
  </uploads.FileButton>
  <Tool
    label="Download this plan"
    icon={icons.download}
    on.click={plan_files.download(saving.settled)}
  />
}

view Tool(label: Str, icon: icons.Drawing, ...button) {
  <button class="ghost icon" aria-label={label} data-tip={label} ...><Icon name={icon}/></button>
}
