// The knot in progress, in figures: its wraps, its cloth and its balance.
import ./attempt { stirs_to_wake }
import ./game
import ./guide
import ./knot { Region, cloth_at, cloth_in, layer_at }
import ./pictures/cloth { Cloth, cloth_for }
import ./tie { Tie, shortest_tail }

pub view Workbench() {
  live cloth = cloth_for(game.occasion)
  live stirs = game.attempt.stirs

  <section class="workbench" aria-label="This knot">
    <header>
      <h2>"This knot"</h2>
      if guide.goal is not none {
        <button class="link" on.click={guide.stop()}>"Stop guiding"</button>
      }
      <p class="stirs" class.alarmed={@stirs > 0}>"Stirs: {@stirs} of {stirs_to_wake}"</p>
    </header>
    <Slots tie={game.tie} count={game.occasion.most_wraps} planned={guide.planned}/>
    <Tape tie={game.tie} cloth={@cloth}/>
    <Scales left={cloth_in(game.tie.wraps, :left)} right={cloth_in(game.tie.wraps, :right)}/>
  </section>
}

// Every wrap that there's cloth for, with its cost, so that a player can plan ahead.
view Slots(tie: Tie, count: Int, planned: [Region]) {
  shown = tie.wraps + planned

  <ol class="slots" aria-label="Wraps">
    for position in 0..count {
      <li class.done={position < tie.wraps.size}>
        <small>{layer_at(position).name}</small>
        <b>
          if shown.get(position) is some(region) { {region.letter} }
        </b>
        <small>"{cloth_at(position)} cm"</small>
      </li>
    }
  </ol>
}

// The tie laid out flat, to scale. The hatched end is what a tuck needs.
view Tape(tie: Tie, cloth: Cloth) {
  <div>
    <div class="tape" aria-hidden="true">
      for position in 0..tie.wraps.size {
        <span style.flex-grow={cloth_at(position)} style.background-color={cloth.lining}></span>
      }
      <span style.flex-grow={tie.tail - shortest_tail} style.background-color={cloth.face}></span>
      <span class="tuck" style.flex-grow={shortest_tail} style.background-color={cloth.face}>
        "tuck"
      </span>
    </div>
    <p class="lengths">
      "Knot {tie.knotted()} cm + tail {tie.tail} cm = {tie.length} cm of {cloth.label}"
    </p>
  </div>
}

view Scales(left: Int, right: Int) {
  tilt = (right - left).clamp(-14, 14)

  <div class="scales">
    <p>"Left " <b>"{left} cm"</b></p>
    <svg viewBox="-80 -34 160 58" aria-hidden="true">
      <path d="M0 0l11 22h-22z" fill="#5b6399"/>
      <g class="beam" style.rotate="{tilt}deg">
        <rect x="-72" y="-2" width="144" height="4" rx="2"/>
        <rect
          class="weight"
          x="-68"
          y={-2.0 - F64(left) / 2.0}
          width="26"
          height={F64(left) / 2.0}
        />
        <rect
          class="weight"
          x="42"
          y={-2.0 - F64(right) / 2.0}
          width="26"
          height={F64(right) / 2.0}
        />
      </g>
    </svg>
    <p>"Right " <b>"{right} cm"</b></p>
  </div>
}
