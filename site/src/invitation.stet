// The occasion that the tie is working toward, with its dress code.
import icons { Icon }
import ./career { Demand, Occasion, dress_code, last_won }
import ./commands
import ./game
import ./progress

pub view Invitation() {
  live is_crowned = last_won(progress.collection) == :coronation

  <section class="invitation" aria-label="The next occasion">
    <p class="eyebrow">"Dream {Int(game.occasion) + 1} of {Occasion.all.size}"</p>
    <h2>{game.occasion.title}</h2>
    <p class="terms">
      if @is_crowned {
        "Every dream has come true. Long may you swing."
      } else {
        "Meet the dress code, and rise to {game.occasion.reward()}."
      }
    </p>
    <ul>
      for i, demand in dress_code(game.occasion) key i { <DemandRow demand={demand}/> }
    </ul>
  </section>
}

view DemandRow(demand: Demand) {
  live knots = progress.collection.knots
  live is_met = demand.is_met(@knots)

  <li class.met={@is_met}>
    <span class="tick" role="img" aria-label={if @is_met { "Done" } else { "To do" }}>
      if @is_met { <Icon name={icons.check}/> }
    </span>
    match demand {
      :count(count) => <p>
        "Collect {count} different knots" <small>"{@knots.size} so far"</small>
      </p>
      :classic(classic) => <p>
        "Tie the {classic.title}" <small class="code">{classic.code}</small>
      </p>
      :symmetry(wraps, percent) => <p>
        "Reach {percent}% symmetry with {wraps} wraps"
        <small>
          if career.best_symmetry(@knots, wraps) is some(best) {
            "Your best is {best}%"
          } else {
            "Balance the cloth on the left and right"
          }
        </small>
      </p>
    }
    if not @is_met and demand is :classic(classic) {
      <button class="primary small" on.click={commands.follow(classic.knot())}>"Guide me"</button>
    }
  </li>
}
