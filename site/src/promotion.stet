// The news that an occasion has been won.
import ./announcement { Announcement }
import ./career { Occasion }
import ./pictures/cloth { cloth_for }
import ./pictures/dream { Dream }

table story_of(occasion: Occasion) -> Str {
  :interview     => "He forgot his own name. They hired the tie, and let him come along."
  :board_meeting => "Profits were down, but nobody could take their eyes off the knot."
  :wedding       => "The tie is in more of the photographs than the bride."
  :opera         => "He slept through all four acts. The soprano sang them to his collar."
  :banquet       => "It stayed out of the soup, and by dessert it had ended a small war."
  :coronation    => "The archbishop hesitated, and then set the crown a foot lower than planned."
}

pub view Promotion(won: Occasion, on.close) {
  <Announcement
    label="Promotion"
    eyebrow={won.title}
    title="Promoted to {won.reward()}!"
    story={story_of(won)}
    answer="Accept graciously"
    on.close={on.close()}
  >
    view picture() { <Dream occasion={won}/> }
    if won.next() is some(next) {
      "The tailor recuts you from {next.length} cm of {cloth_for(next).label}, enough for {next.most_wraps} wraps."
    } else {
      "There's no higher office, but you may go on collecting knots."
    }
  </Announcement>
}
