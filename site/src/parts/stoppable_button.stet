// A button whose first press may be stopped, and whose second then goes ahead. The rest of a double
// click comes before the member can have read why, so it isn't a press.
pub view StoppableButton(on.press, children: view(), ...button) {
  <button on.click={if event.click_count > 1 { event.prevent_default() } else { on.press() }} ...>
    children()
  </button>
}
