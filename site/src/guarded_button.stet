// A button that ignores the second click of a double click. It's for where a press moves the page
// on, so that the second would answer for the next cover, remove the next report or jet again.

pub view GuardedButton(children: view(), on.press, ...button) {
  <button ... on.click={if event.click_count < 2 { on.press() }}>
    children()
  </button>
}
