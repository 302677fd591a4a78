// The whole scene, which is also the game's one button.
import icons { Icon }
import ./advice { evening_advice, practice_advice }
import ./commands
import ./evening { Evening }
import ./game
import ./guide
import ./knot_card { KnotCard }
import ./moves
import ./pictures/cloth { cloth_for }
import ./pictures/dream { Dream }
import ./pictures/necktie { Fan, Necktie }
import ./pictures/room { Room }
import ./pictures/sleeper { Sleeper, mood_of }
import ./pictures/venue { Venue }
import ./pictures/visitor { Opinion, Visitor }
import ./presses

pub view Stage() {
  live advice = if game.evening is some(evening) {
    evening_advice(evening)
  } else {
    practice_advice(game.attempt, guide: guide.goal)
  }

  <section class="theater" aria-label="The stage">
    <div class="proscenium">
      <Scene/>
      <div aria-live="polite">
        if game.ending is some(:tied(knot)) {
          <KnotCard
            class="result"
            knot={knot}
            cloth={cloth_for(game.occasion)}
            heading={if moves.was_discovery { "New discovery!" } else { "Already collected" }}
          />
        }
      </div>
    </div>
    <div class="prompt">
      <p class="advice" role="status">{@advice}</p>
      <button class="small" on.click={commands.go_on(event.time_stamp)}>
        <Icon name={icons.rotate_ccw}/>"Untie"
      </button>
    </div>
  </section>
}

view Scene() {
  <button
    id="stage"
    class="plain stage"
    aria-label="Press to wrap, or hold to tuck"
    autofocus
    on.keydown={presses.key_down(event)}
    on.pointerdown={presses.pointer_down(event)}
    // With this handler, the button hears a release even outside its edges.
    on.pointermove={}
    on.pointerup={presses.release(:pointer(event.id), event.time_stamp)}
    on.pointercancel={presses.interrupt(:pointer(event.id))}
    // A lifted finger clicks whatever is under it by then, which may be an announcement's button.
    on.touchend.prevent={}
    on.contextmenu.prevent={}
  >
    <svg viewBox="-360 -270 720 660" aria-hidden="true">
      if game.is_out { <Venue occasion={game.occasion}/> } else { <Room/> }
      if game.evening is some(evening) { <Company evening={evening}/> }
      <Sleeper mood={mood_of(game.attempt)}/>
      if not game.is_out { <Thought/> }
      if game.ending is none {
        <Fan
          aim={game.attempt.aim()}
          barred={game.tie.wraps.last()}
          wanted={guide.planned.first()}
        />
      }
      <Necktie attempt={game.attempt}/>
    </svg>
  </button>
}

view Company(evening: Evening) {
  live opinion: Opinion = match evening.verdict() {
    none => :waiting
    some([]) => :pleased
    some(_) => :put_out
  }

  <g transform="translate(245 -128)">
    <Visitor
      key={evening.guest()}
      occasion={evening.occasion()}
      place={evening.guest()}
      opinion={@opinion}
    />
  </g>
}

// The bubbles rise from the collar, since it's the tie that's dreaming.
view Thought() {
  <g fill="#fbf3df" stroke="#24122b" stroke-opacity="0.3">
    <circle cx="102" cy="18" r="6"/>
    <circle cx="132" cy="-8" r="10"/>
    <circle cx="168" cy="-48" r="15"/>
  </g>
  <g transform="translate(240 -168)"><g class="floating"><Dream occasion={game.occasion}/></g></g>
}
