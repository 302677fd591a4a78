// The news that an occasion has been won.
import widgets/dialog
import ./career { Occasion }
import ./pictures/cloth { cloth_for }
import ./pictures/dream { Dream }

table story_of(occasion: Occasion) -> Str {
  :interview     => "He forgot his own name. They hired the tie, and let him come along."
  :board_meeting => "Profits were down, but nobody could take their eyes off the knot."
  :wedding       => "The tie is in more of the photographs than the bride."
  :opera         => "He slept through all four acts. The soprano sang them to his collar."
  :banquet       => "It stayed out of the soup, and by dessert it had ended a small war."
  :coronation    => "The archbishop hesitated, and then set the crown a foot lower than planned."
}

pub view Promotion(won: Occasion, on.close) {
  <dialog.AlertDialog class="paper" aria-label="Promotion" on.close={on.close()}>
    <div class="promotion">
      <svg viewBox="-190 -100 380 200" aria-hidden="true"><Dream occasion={won}/></svg>
      <p class="eyebrow">{won.title}</p>
      <h2>"Promoted to {won.reward()}!"</h2>
      <p class="story">{story_of(won)}</p>
      <p class="perk">
        if won.next() is some(next) {
          "The tailor recuts you from {next.length} cm of {cloth_for(next).label}, enough for {next.most_wraps} wraps."
        } else {
          "There's no higher office, but you may go on collecting knots."
        }
      </p>
      <button class="primary" on.click={on.close()}>"Accept graciously"</button>
    </div>
  </dialog.AlertDialog>
}
