// The hose's slider. The browser moves its knob for any finger that lands on it, but only a single
// finger's sideways drag may set the hose. Otherwise the knob is put back before it's drawn.
import browser
import ./reach { Hose }

// A browser has chosen whether to scroll before a finger has gone this many pixels.
const slack = 16.0

// The finger on the slider. Once it has scrolled the page or shared the screen with another, it's
// ignored until it's lifted.
type Finger = away | landed(x: F64, y: F64) | dragging | ignored

pub view HoseSlider(hose: Hose, on.slide: Hose) {
  var finger = Finger.away
  var interruptions = 0

  fn land(fingers: [Touch]) {
    @finger = if fingers is [only] { :landed(only.client_x, only.client_y) } else { :ignored }
  }

  fn follow(fingers: [Touch]) {
    if @finger is :landed(x, y) and fingers is [only] {
      (across, down) = (only.client_x - x, only.client_y - y)
      if across.abs() > max(slack, down.abs()) { @finger = :dragging }
    }
  }

  fn ignore() {
    if @finger is not :away { @finger = :ignored }
  }

  fn lift(slider: HTMLElement, remaining: [Touch]) {
    if remaining.all(other => other.target != slider) { @finger = :away }
  }

  // After an interrupted swipe, Chromium's slider would take the next drag for more of it. So it's
  // replaced by a new one.
  fn interrupt() {
    @finger = :away
    @interruptions += 1
  }

  fn listen(slider: HTMLElement) {
    slider.on_touchstart(touch => land(touch.touches), passive: true)
    slider.on_touchmove(touch => follow(touch.touches), passive: true)
    slider.on_touchend(touch => lift(slider, touch.touches))
    slider.on_touchcancel(_ => interrupt())

    // Another finger may land anywhere. The window hears of it before the slider does.
    window.on_touchstart(_ => ignore(), capture: true, passive: true)

    // When the page begins to scroll, the pointer is canceled, but the touch goes on to its end.
    slider.on_pointercancel(_ => ignore())
  }

  <input
    key={@interruptions}
    type="range"
    aria-label="Slide the hose length"
    min="0"
    max="150"
    value={hose}
    on.mount={listen(element)}
    on.input={if @finger is :away | :dragging { on.slide(value) }}
  />
}
