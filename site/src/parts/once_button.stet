// For a button that's replaced when it's pressed. The second half of a double click would land on
// whatever took its place, and enter a fact that nobody meant.
pub view OnceButton(on.press, children: view(), ...button) {
  <button type="button" on.click={if event.click_count <= 1 { on.press() }} ...>
    children()
  </button>
}
