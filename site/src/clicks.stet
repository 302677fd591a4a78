// What every click and tap means beyond the control that it lands on: whether it's part of a double
// click, and where it leaves the focus. Only a dialog looks after the focus inside it.
//
// The second half of a double click must never wrap or stir. That takes three guards, since each
// catches a case that the others miss.
//
// - The first half landed elsewhere, and scrolled or uncovered the stage. It may have started no
//   try, so there's no rest. That's `:stray`.
// - Both halves landed on the stage, but the first fell in a rest, which ended before the second.
//   That's `:second_half`.
// - A key was pressed twice, or a click followed a key. There's no pair of clicks to count, so
//   that's left to the rest that opens a try and follows each move (attempt.stet).
import browser

const double_click_time = 400ms

// What a pointer that goes down on the stage is. A stray does nothing at all, and a second half
// does nothing unless it's held for a tuck. A third click in the same run is a press again.
pub type StageClick = press | second_half | stray

pub live on_stage: StageClick = if await_second_half.running {
  :stray
} else if @in_a_row == 2 {
  :second_half
} else {
  :press
}

// How many clicks have begun on the stage in quick succession.
var in_a_row = 0

// What the pointer last went down on, until the keyboard takes over.
var clicked: Element? = none

// These listen on the window, since a notice is drawn outside the page's own view. They capture, so
// a click has been counted by the time that the stage hears of it.
task hear_every_click {
  window.on_pointerdown(event => note_press(event.target?.as<Element>()), capture: true)
  window.on_pointerup(event => note_release(event.target?.as<Element>()), capture: true)
  window.on_focusin(_ => refuse_focus_from_click())
  window.on_keydown(
    _ => if not is_in(document.active_element, "dialog") { @clicked = none },
    capture: true,
  )
}

fn note_press(target: Element?) {
  @clicked = target
  drop_focus()
  if is_in(target, "#stage") { count_on_stage() }
}

fn note_release(target: Element?) {
  if not is_in(target, "#stage") { await_second_half() }
}

action count_on_stage() {
  restart if running

  @in_a_row += 1
  await sleep(double_click_time)
  @in_a_row = 0
}

action await_second_half() {
  restart if running

  await sleep(double_click_time)
}

// Someone who used the pointer expects the next Space to wrap, so a click leaves no control with
// the focus. Giving it to the stage would scroll the page. This hears each focusin, and relies on
// the order of a click's events:
//
// 1. pointerdown sets `clicked`, before the focus has moved.
// 2. The browser focuses the target, or the nearest thing round it that can have the focus. That's
//    at once for a mouse, and only after pointerup for a finger, so `clicked` outlasts the press.
// 3. The control hears its click. If that closes a dialog, the target is removed first, and then
//    the focus goes back to whatever opened the dialog.
//
// A key clears `clicked` before it can move the focus, so a control that's reached by Tab keeps it.
// A key in a dialog doesn't, since the focus that's handed back may have come from a click.
fn refuse_focus_from_click() {
  target = @clicked else return
  if not target.is_connected {
    @clicked = none
    drop_focus()
  } else if document.active_element?.contains(target) == true {
    drop_focus()
  }
}

// For a control that should bring the stage back into view when it's clicked or tapped. One that's
// worked by a key gets a click with no count, and keeps the focus.
pub fn return_to_stage(event: PointerEvent) {
  if event.click_count > 0 { Window.focus("stage") }
}

fn drop_focus() {
  if not is_in(document.active_element, "#stage, dialog") { document.active_element?.blur() }
}

fn is_in(element: Element?, selector: Literal) -> Bool { element?.closest(selector) is not none }
