// The news that an occasion has been won.
import tab
import widgets/dialog
import ./career { Occasion }
import ./pictures/cloth { cloth_for }
import ./pictures/dream { Dream }
import ./stage { is_shortcut }

// For this long, only Escape accepts a promotion.
const reading_time = 1s

table story_of(occasion: Occasion) -> Str {
  :interview     => "He forgot his own name. They hired the tie, and let him come along."
  :board_meeting => "Profits were down, but nobody could take their eyes off the knot."
  :wedding       => "The tie is in more of the photographs than the bride."
  :opera         => "He slept through all four acts. The soprano sang them to his collar."
  :banquet       => "It stayed out of the soup, and by dessert it had ended a small war."
  :coronation    => "The archbishop hesitated, and then set the crown a foot lower than planned."
}

pub view Promotion(won: Occasion, on.close) {
  var is_ready = false

  // Whether the press that's under way may accept, which is settled as it begins. It's none between
  // presses, and so for a screen reader's click.
  var press_counts: Bool? = none

  // A hidden tab shows nobody the story.
  task allow_time_to_read {
    run while tab.visible

    _ = await Window.next_frame()
    await sleep(reading_time)
    @is_ready = true
  }

  fn note_key(event: KeyEvent) {
    if not event.repeat { @press_counts = @is_ready and not is_shortcut(event) }

    // This key has been down since before the story appeared, or since a click that didn't count.
    if @press_counts is none { @press_counts = false }
  }

  <dialog.AlertDialog
    class="paper"
    aria-label="Promotion"
    on.close={on.close()}
    // A stray click mustn't take Space and Enter away from the button.
    on.pointerup={Window.focus("accept")}
  >
    <div class="promotion">
      <svg viewBox="-190 -100 380 200" aria-hidden="true"><Dream occasion={won}/></svg>
      <p class="eyebrow">{won.title}</p>
      <h2>"Promoted to {won.reward()}!"</h2>
      <p class="story">{story_of(won)}</p>
      <p class="perk">
        if won.next() is some(next) {
          "The tailor recuts you from {next.length} cm of {cloth_for(next).label}, enough for {next.most_wraps} wraps."
        } else {
          "There's no higher office, but you may go on collecting knots."
        }
      </p>
      <button
        id="accept"
        class="primary"
        class.waiting={not @is_ready}
        on.pointerdown={@press_counts = @is_ready}
        on.keydown={if event.key is " " | "Enter" { note_key(event) }}
        on.click={if @press_counts.take() else @is_ready { on.close() }}
      >
        "Accept graciously"
      </button>
    </div>
  </dialog.AlertDialog>
}
