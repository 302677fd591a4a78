// News that interrupts the game, and that a press meant for the stage can't sweep away.
import tab
import widgets/dialog
import ./keys { is_shortcut }

// For this long, only Escape closes an announcement.
const reading_time = 1s

// `picture` is drawn about the origin, and `answer` is the label of the one button.
pub view Announcement(
  label: Str,
  eyebrow: Str,
  title: Str,
  story: Str,
  answer: Str,
  picture: view(),
  children: view(),
  on.close,
) {
  var is_ready = false

  // Whether the press that's under way may accept, which is settled as it begins. It's none between
  // presses, and so for a screen reader's click.
  var press_counts: Bool? = none

  // A hidden tab shows nobody the story.
  task allow_time_to_read {
    run while tab.visible

    _ = await Window.next_frame()
    await sleep(reading_time)
    @is_ready = true
  }

  fn note_key(event: KeyEvent) {
    if not event.repeat { @press_counts = @is_ready and not is_shortcut(event) }

    // This key has been down since before the story appeared, or since a click that didn't count.
    if @press_counts is none { @press_counts = false }
  }

  <dialog.AlertDialog
    class="paper"
    aria-label={label}
    on.close={on.close()}
    // A stray click mustn't take Space and Enter away from the button.
    on.pointerup={Window.focus("accept")}
  >
    <div class="announcement">
      <svg viewBox="-190 -100 380 200" aria-hidden="true">picture()</svg>
      <p class="eyebrow">{eyebrow}</p>
      <h2>{title}</h2>
      <p class="story">{story}</p>
      <p class="perk">children()</p>
      <button
        id="accept"
        class="primary"
        class.waiting={not @is_ready}
        on.pointerdown={@press_counts = @is_ready}
        on.keydown={if event.key is " " | "Enter" { note_key(event) }}
        on.click={if @press_counts.take() else @is_ready { on.close() }}
      >
        {answer}
      </button>
    </div>
  </dialog.AlertDialog>
}
