// An area that follows a press of the left button, for as long as that button is down.
import browser
import ../state/mouse { is_left_down }

pub view PressArea(on.press: PointerEvent, on.drag: PointerEvent, children: view(), ...div) {
  var is_pressed = false

  fn press(event: PointerEvent) {
    if event.button != 0 { return }
    @is_pressed = true
    on.press(event)
  }

  fn move(event: PointerEvent) {
    reported = browser.event_of(event.handle)?.as<MouseEvent>() else panic("it's a pointer's event")
    if not is_left_down(reported) { @is_pressed = false }
    if @is_pressed { on.drag(event) }
  }

  <div
    on.pointerdown={press(event)}
    on.pointermove={move(event)}
    on.pointerup={@is_pressed = false}
    on.pointercancel={@is_pressed = false}
    on.lostpointercapture={@is_pressed = false}
    ...
  >
    children()
  </div>
}
