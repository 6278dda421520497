// The row of buttons at the foot of the controls.
import icons { Icon }
import ./address
import ./growth
import ./saving
import ./state

pub view Tools() {
  <div class="tools">
    <button class="primary" on.click={state.release_new_bubbles()}>"New bubbles"</button>
    <Tool label="Watch it grow" on.click={growth.replay()}><Icon name={icons.play}/></Tool>
    <Tool
      label="Show the trails"
      aria-pressed={state.shows_trails}
      on.click={state.toggle_trails()}
    >
      <Icon name={icons.route}/>
    </Tool>
    <Tool label="Undo" disabled={not state.can_undo} on.click={state.step_back()}>
      <Icon name={icons.undo_2}/>
    </Tool>
    <Tool label="Redo" disabled={not state.can_redo} on.click={state.step_forward()}>
      <Icon name={icons.redo_2}/>
    </Tool>
    <Tool label="Copy a link" on.click={address.copy_link()}><Icon name={icons.link}/></Tool>
    <Tool
      label="Save the picture"
      on.click={saving.save_picture(is_second_click: event.click_count > 1)}
    >
      <Icon name={icons.download}/>
    </Tool>
  </div>
}

view Tool(label: Str, children: view(), ...button) {
  <button class="ghost icon" aria-label={label} data-tip={label} data-tip-side="top" ...>
    children()
  </button>
}
