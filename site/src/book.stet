// The collection, with a page for each number of wraps and a place for every knot.
import icons { Icon }
import widgets/dialog
import widgets/tabs
import ./career { dream_of, first_with_room_for }
import ./catalog { knot_count, knots_of_size, name_of, sizes }
import ./commands
import ./game
import ./knot { Knot }
import ./knot_card { KnotCard, Stars }
import ./pictures/cloth { cloth_for_size }
import ./pictures/knot_picture { Portrait, Sketch }
import ./progress

// The book falls open at the latest discovery.
live latest_size = progress.collection.knots.last()?.wraps.size else sizes[0]
live most_wraps = dream_of(progress.collection).most_wraps

var open_size = @latest_size
var admired: Knot? = none

task turn_to_discoveries {
  restart on progress.collection

  @open_size = @latest_size
}

pub view Book() {
  <section class="book" id="collection" aria-label="The collection">
    <h2>"The collection"</h2>
    <p class="tally">"You've found {progress.collection.knots.size} of the {knot_count} knots."</p>
    <tabs.Tabs
      id="sizes"
      aria-label="Wraps"
      items={sizes}
      selected={@open_size}
      on.select={@open_size = value}
    >
      view label(size) {
        if size > @most_wraps { <Icon name={icons.lock}/> }
        "{size} wraps"
        <small>
          "{progress.collection.knots.count(knot => knot.wraps.size == size)}/{knots_of_size(size).size}"
        </small>
      }
    </tabs.Tabs>
    <tabs.Panel id="sizes"><Tiles size={@open_size}/></tabs.Panel>
    if @admired is some(knot) { <CloseUp knot={knot}/> }
  </section>
}

view Tiles(size: Int) {
  if size > @most_wraps {
    occasion = first_with_room_for(size)
    <p class="locked">
      "You're too short for these. Rise to {occasion.rank}, and you'll be {occasion.length} cm long."
    </p>
    return
  }

  <ul class="tiles">
    for knot in knots_of_size(size) key knot.code() {
      <li>
        if progress.collection.knots.has(knot) {
          <FoundTile knot={knot}/>
        } else {
          <MissingTile knot={knot}/>
        }
      </li>
    }
  </ul>
}

view FoundTile(knot: Knot) {
  <button class="plain tile found" aria-label="The {name_of(knot)}" on.click={@admired = knot}>
    <Portrait knot={knot} cloth={cloth_for_size(knot.wraps.size)}/>
    <b>{name_of(knot)}</b>
    <small class="code">{knot.code()}</small>
    <small><Stars symmetry={knot.symmetry()}/>" {knot.symmetry()}%"</small>
  </button>
}

view MissingTile(knot: Knot) {
  <button
    class="plain tile missing"
    aria-label={
      if game.is_out { "{knot.code()}, not yet tied" } else { "Guide me through {knot.code()}" }
    }
    disabled={game.is_out}
    on.click={commands.follow(knot)}
  >
    <Sketch knot={knot}/>
    <b>"Not yet tied"</b>
    <small class="code">{knot.code()}</small>
    if not game.is_out { <small class="offer">"Guide me"</small> }
  </button>
}

view CloseUp(knot: Knot) {
  position = progress.collection.knots.find(knot) else return

  <dialog.Dialog class="paper" aria-label="The {name_of(knot)}" on.close={@admired = none}>
    <div class="close-up">
      <KnotCard
        knot={knot}
        cloth={cloth_for_size(knot.wraps.size)}
        heading="Discovery no. {position + 1}"
      />
      <button class="primary" on.click={@admired = none}>"Close"</button>
    </div>
  </dialog.Dialog>
}
