// What's done about every click and tap, wherever on the page it lands.
import browser

// What the pointer last went down on, until the keyboard takes over.
var clicked: Element? = none

// Someone who used the pointer expects the next Space to wrap, so a click leaves no control with
// the focus. Giving it to the stage would scroll the page.
task keep_the_keys_for_the_tie {
  window.on_pointerdown(event => note_press(event.target?.as<Element>()), capture: true)
  window.on_focusin(_ => refuse_focus_from_click())
  window.on_keydown(_ => if not has_focus_in("dialog") { @clicked = none }, capture: true)
}

fn note_press(target: Element?) {
  @clicked = target
  drop_focus()
}

fn refuse_focus_from_click() {
  target = @clicked else return

  // A dialog that was clicked hands the focus back as it goes.
  if not target.is_connected {
    @clicked = none
    drop_focus()
  } else if document.active_element?.contains(target) == true {
    drop_focus()
  }
}

fn has_focus_in(selector: Literal) -> Bool {
  document.active_element?.closest(selector) is not none
}

fn drop_focus() {
  if not has_focus_in("#stage, dialog") { document.active_element?.blur() }
}
