// Which keys are meant for the game.
import browser
import page

// Space and Enter both press, unless they're meant for another control, the browser or paging down.
pub fn is_for_the_tie(event: KeyEvent) -> Bool {
  event.target_is_self
    and event.key is " " | "Enter"
    and not is_shortcut(event)
    and not is_scrolled_away()
}

pub fn is_shortcut(event: KeyEvent) -> Bool { event.ctrl or event.alt or event.meta }

// Whether less than a third of the stage is below the top of the window.
fn is_scrolled_away() -> Bool {
  // Measuring would move every page test to Chromium, so it's left until there has been a scroll.
  if window.scroll_y == 0.0 { return false }
  stage = page.rect("#stage") else panic("the stage is always drawn")
  stage.y + stage.height < stage.height / 3.0
}
