// The evening so far: the clock, the guest's request and the knots that have pleased.
import icons { Icon }
import ./attempt { stirs_to_wake }
import ./career { classic_for }
import ./cast { guests_at }
import ./commands
import ./evening { Evening, guest_count }
import ./game
import ./knot { Knot, cloth_in }
import ./pictures/cloth { Cloth, cloth_for }
import ./pictures/knot_picture { Portrait }
import ./wording { clock_face, complaint, terms_of }

const hurry_seconds = 15.0

pub view GuestCard(evening: Evening) {
  // The evening changes with every frame, and these seldom do.
  live occasion = evening.occasion()
  live guest = evening.guest()
  live speaker = guests_at(@occasion)[@guest]
  live is_host = evening.is_host()
  live spelled_out = evening.spelled_out
  live request = evening.request()
  live verdict = evening.verdict()
  live worn = evening.worn
  live wraps = evening.attempt.tie.wraps
  live stirs = evening.attempt.stirs
  live clock = clock_face(evening.seconds_left)

  <section class="guest-card" aria-label="This evening">
    <header>
      <div>
        <p class="eyebrow">{@occasion.title}</p>
        <p class="turn">"Guest {@guest + 1} of {guest_count(@occasion)}"</p>
      </div>
      <p class="clock" class.hurried={evening.seconds_left <= hurry_seconds} role="timer">
        {@clock}
      </p>
      <button class="small" on.click={commands.leave()}>
        <Icon name={icons.door_open}/>"Leave"
      </button>
    </header>
    <div class="visit" aria-live="polite">
      <h2>
        {@speaker.name}
        if @is_host { " " <span class="host">"Host"</span> }
      </h2>
      if @verdict is some(faults) and game.ending is some(:tied(knot)) {
        <p class="speech" class.pleased={faults.is_empty()} class.refused={not faults.is_empty()}>
          if faults.is_empty() { "Just what I asked for!" }
          {faults.map(fault => complaint(fault, @request, knot)).join(" ")}
        </p>
      } else if @is_host and @request.classic() is none {
        <p class="speech">
          "“{@speaker.line} I'd ask for the {classic_for(@occasion).title}, but it's been worn.”"
        </p>
      } else {
        <p class="speech">"“{@speaker.line}”"</p>
      }
      <ul class="request" aria-label="The request">
        for term in terms_of(@request) { <li>{term}</li> }
        if @spelled_out is some(classic) { <li class="code">{classic.code}</li> }
      </ul>
    </div>
    <p class="so-far">
      "{@wraps.size.with_noun("wrap", "wraps")} so far "
      <b class="code">{@wraps.map(region => region.letter).join("")}</b>
    </p>
    <p class="readings">
      <span>"Left " <b>"{cloth_in(@wraps, :left)} cm"</b></span>
      <span>"Right " <b>"{cloth_in(@wraps, :right)} cm"</b></span>
      <span class="stirs" class.alarmed={@stirs > 0}>"Stirs: {@stirs} of {stirs_to_wake}"</span>
    </p>
    <Worn knots={@worn} cloth={cloth_for(@occasion)}/>
  </section>
}

view Worn(knots: [Knot], cloth: Cloth) {
  <div class="worn">
    <p>
      if knots.is_empty() { "No knot has pleased yet." } else { "Pleased so far:" }
    </p>
    for knot in knots key knot.code() {
      <p class="keepsake">
        <span><Portrait knot={knot} cloth={cloth}/></span><b class="code">{knot.code()}</b>
      </p>
    }
  </div>
}
