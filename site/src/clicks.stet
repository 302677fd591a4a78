// What's done about every click and tap, wherever on the page it lands.
import browser

const double_click_time = 400ms

// How many clicks have begun on the stage in quick succession.
pub var in_a_row = 0

// Any click may scroll or uncover the stage, and leave it under a double click's second half.
pub live was_just_off_stage = await_second_half.running

// What the pointer last went down on, until the keyboard takes over.
var clicked: Element? = none

// These listen on the window, since a notice is drawn outside the page's own view.
task hear_every_click {
  window.on_pointerdown(event => note_press(event.target?.as<Element>()), capture: true)
  window.on_pointerup(event => note_release(event.target?.as<Element>()), capture: true)
  window.on_focusin(_ => refuse_focus_from_click())
  window.on_keydown(
    _ => if not is_in(document.active_element, "dialog") { @clicked = none },
    capture: true,
  )
}

fn note_press(target: Element?) {
  @clicked = target
  drop_focus()
  if is_in(target, "#stage") { count_on_stage() }
}

fn note_release(target: Element?) {
  if not is_in(target, "#stage") { await_second_half() }
}

action count_on_stage() {
  restart if running

  @in_a_row += 1
  await sleep(double_click_time)
  @in_a_row = 0
}

action await_second_half() {
  restart if running

  await sleep(double_click_time)
}

// Someone who used the pointer expects the next Space to wrap, so a click leaves no control with
// the focus. Giving it to the stage would scroll the page.
fn refuse_focus_from_click() {
  target = @clicked else return

  // A dialog that was clicked hands the focus back as it goes.
  if not target.is_connected {
    @clicked = none
    drop_focus()
  } else if document.active_element?.contains(target) == true {
    drop_focus()
  }
}

fn drop_focus() {
  if not is_in(document.active_element, "#stage, dialog") { document.active_element?.blur() }
}

fn is_in(element: Element?, selector: Literal) -> Bool { element?.closest(selector) is not none }
