// The hose's slider. The browser moves its knob as soon as a finger lands, before anyone knows if
// the finger is there to scroll. So that length waits until the finger goes sideways, or is lifted
// from a page that hasn't scrolled.
import ./reach { Hose }

// A browser has chosen whether to scroll before a finger has gone this many pixels.
const slack = 16.0

pub view HoseSlider(hose: Hose, on.slide: Hose) {
  var may_scroll = false
  var landed = (0.0, 0.0)
  var waiting: Hose? = none
  live shown: Hose = @waiting else hose

  fn accept_touch() {
    if @waiting is some(metres) { on.slide(metres) }
    forget_touch()
  }

  fn forget_touch() {
    @may_scroll = false
    @waiting = none
  }

  fn follow(pointer: PointerEvent) {
    (across, down) = (pointer.client_x - @landed.0, pointer.client_y - @landed.1)
    if across.abs() > max(slack, down.abs()) { accept_touch() }
  }

  // Once the page scrolls, there are no more pointer events, but the touch goes on to its end.
  <input
    type="range"
    aria-label="Slide the hose length"
    min="0"
    max="150"
    value={@shown}
    on.input={if @may_scroll { @waiting = value } else { on.slide(value) }}
    on.touchstart={@may_scroll = true}
    on.pointerdown={@landed = (event.client_x, event.client_y)}
    on.pointermove={follow(event)}
    on.pointerup={accept_touch()}
    on.pointercancel={@waiting = none}
    on.touchend={forget_touch()}
    on.touchcancel={forget_touch()}
  />
}
