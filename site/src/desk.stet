// The column of controls, which scrolls, but never from under a drag.
import page
import ./gestures

pub view Desk(children: view()) {
  // How far down the controls the foot of the window is, in pixels. They stay at least this long,
  // or the browser would scroll them back whenever the caption got shorter.
  var reach = 0.0

  fn measure_reach() {
    (some(frame), some(controls)) = (page.rect(".desk"), page.rect(".controls")) else return
    scrolled = frame.y - controls.y

    // A phone lets them be pulled past their end, which mustn't lengthen them.
    @reach = if scrolled > 0.0 { min(scrolled + frame.height, controls.height) } else { 0.0 }
  }

  <aside
    class="desk"
    class.held={gestures.is_held_by_mouse}
    on.scroll={measure_reach()}
    on.pointerdown={measure_reach()}
    on.keydown={if gestures.is_held_by_mouse and event.key == "Tab" { event.prevent_default() }}
  >
    <div class="controls" style.min-height="max(100%, {@reach}px)">children()</div>
  </aside>
}
