// Where the player chooses an evening out.
import icons { Icon }
import ./cabinet
import ./career { Occasion, can_attend }
import ./closing_story { ClosingStory }
import ./commands
import ./evening { guest_count, seconds_allowed }
import ./game
import ./pictures/medallion { Medallion }
import ./progress
import ./wording { clock_face }

pub view Evenings() {
  var is_rereading = false

  <section class="evenings" id="evenings" aria-label="Evenings out">
    <h2>"Evenings out"</h2>
    <p class="terms">
      if game.is_out {
        "Finish or leave this evening before you attend another."
      } else {
        "Attend an occasion that you've won, and please every guest before the clock runs out."
      }
    </p>
    <ul>
      for occasion in Occasion.all { <Ticket occasion={occasion}/> }
    </ul>
    <p class="story">
      if cabinet.is_all_gold {
        <button class="primary" disabled={game.is_out} on.click={@is_rereading = true}>
          <Icon name={icons.book_open}/>"Read the closing story"
        </button>
      } else {
        "Six gold medals earn a closing story."
      }
    </p>
    if @is_rereading { <ClosingStory on.close={@is_rereading = false}/> }
  </section>
}

view Ticket(occasion: Occasion) {
  live is_won = can_attend(progress.collection, occasion)
  live best = cabinet.medals.best_at(occasion)

  <li class.unwon={not @is_won} data-occasion={occasion.name}>
    <svg viewBox="-60 -90 120 180" aria-hidden="true"><Medallion medal={@best}/></svg>
    <p class="best">
      if @best is some(medal) { "{medal.label} medal" } else { "No medal" }
    </p>
    <h3>{occasion.title}</h3>
    <small>"{guest_count(occasion)} guests in {clock_face(seconds_allowed(occasion))}"</small>
    if @is_won {
      <button
        class="primary small"
        aria-label="Attend {occasion.title}"
        disabled={game.is_out}
        on.click={commands.attend(occasion, event.time_stamp)}
      >
        "Attend"
      </button>
    } else {
      <p class="unmet"><Icon name={icons.lock}/>" Not yet won"</p>
    }
  </li>
}
