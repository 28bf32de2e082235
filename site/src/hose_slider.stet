// The hose's slider. The browser moves its knob for any finger that lands on it, but only a
// sideways drag may set the hose. Otherwise the knob is put back before it's drawn.
import browser
import ./reach { Hose }

// A browser has chosen whether to scroll before a finger has gone this many pixels.
const slack = 16.0

// The finger on the slider. Once it has scrolled the page, it's ignored until it's lifted.
type Finger = away | landed(x: F64, y: F64) | dragging | ignored

pub view HoseSlider(hose: Hose, on.slide: Hose) {
  var finger = Finger.away
  var interruptions = 0

  fn land(fingers: [Touch]) {
    if fingers is [first, ..] { @finger = :landed(first.client_x, first.client_y) }
  }

  fn follow(fingers: [Touch]) {
    if @finger is :landed(x, y) and fingers is [first, ..] {
      (across, down) = (first.client_x - x, first.client_y - y)
      if across.abs() > max(slack, down.abs()) { @finger = :dragging }
    }
  }

  fn ignore() {
    if @finger is not :away { @finger = :ignored }
  }

  // After an interrupted swipe, Chromium's slider would take the next drag for more of it. So it's
  // replaced by a new one.
  fn interrupt() {
    @finger = :away
    @interruptions += 1
  }

  // When the page begins to scroll, the pointer is canceled, but the touch goes on to its end.
  fn listen(slider: HTMLElement) {
    slider.on_touchstart(touch => land(touch.target_touches), passive: true)
    slider.on_touchmove(touch => follow(touch.target_touches), passive: true)
    slider.on_pointercancel(_ => ignore())
    slider.on_touchend(_ => @finger = :away)
    slider.on_touchcancel(_ => interrupt())
  }

  <input
    key={@interruptions}
    type="range"
    aria-label="Slide the hose length"
    min="0"
    max="150"
    value={hose}
    on.mount={listen(element)}
    on.input={if @finger is :away | :dragging { on.slide(value) }}
  />
}
