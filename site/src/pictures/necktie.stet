// The hero, and the fan of regions that it swings across.
import ../attempt { Attempt }
import ../knot { Region }
import ../swing
import ./cloth { cloth_for }
import ./knot_picture { Bands }
import ./pose { Pose, pivot_y, pose_of }

const fan_radius = 332.0

pub view Necktie(attempt: Attempt) {
  live pose = pose_of(attempt)
  live wraps = attempt.tie.wraps
  live cloth = cloth_for(attempt.occasion)

  <g class="necktie">
    if not @pose.is_in_front { <Blade attempt={attempt} pose={@pose}/> }
    <g transform="scale(1.15)">
      <g class="knot" key={@wraps.size}><Bands wraps={@wraps} cloth={@cloth}/></g>
    </g>
    if @pose.is_in_front { <Blade attempt={attempt} pose={@pose}/> }

    // The ring waits a moment, so that it doesn't flicker at every short press.
    if attempt.press_progress() > 0.25 {
      <g class="ring" transform="translate(0 {pivot_y}) rotate(-90)">
        <circle r="84" stroke="#24122b" stroke-width="16" opacity="0.55"/>
        <circle
          r="84"
          stroke="#f2c75c"
          stroke-width="10"
          pathLength="1"
          stroke-dasharray="{attempt.press_progress()} 1"
        />
      </g>
    }
  </g>
}

view Blade(attempt: Attempt, pose: Pose) {
  <g class="blade" transform="translate(0 {pivot_y}) rotate({(-pose.angle).round_to(2)})">
    <path d={pose.outline()} transform="translate(5 7)" fill="#24122b" opacity="0.18"/>
    <path d={pose.outline()} fill="url(#weave-{cloth_for(attempt.occasion).weave(:center)})"/>
    <path d={pose.outline()} fill="url(#sheen)"/>
    <g transform="translate(0 {(pose.length - 58.0).round_to(1)})">
      match attempt.ending() {
        none => <EagerFace glance={4.0 * attempt.speed()}/>
        some(:tied(_)) => <EagerFace glance={0.0} is_beaming={true}/>
        some(:woken | :out_of_cloth) => <DazedFace/>
      }
    </g>
  </g>
}

view EagerFace(glance: F64, is_beaming: Bool = false) {
  for x in [-13, 13] {
    <ellipse cx={x} rx="11" ry="13" fill="#fff"/>
    <circle cx={F64(x) + glance} cy="-3" r="4" fill="#24122b"/>
  }
  if is_beaming {
    <path d="M-14 19H14Q0 46-14 19z" fill="#fff"/>
  } else {
    <path d="M-24-21-5-14M24-21 5-14M-9 23Q2 31 12 20" fill="none" stroke-width="4"/>
  }
}

view DazedFace() {
  for x in [-13, 13] {
    <ellipse cx={x} rx="11" ry="13" fill="#fff"/>
    <path d="M{x - 5} -5l10 10m0-10l-10 10" stroke-width="3"/>
  }
  <path d="M-11 26q4-6 7 0t7 0 7 0" fill="none" stroke-width="3.5"/>
}

// `aim` is where the end is now, `barred` where it last wrapped, and `wanted` where a guide goes
// next.
pub view Fan(aim: Region, barred: Region?, wanted: Region?) {
  half_turn = (swing.region_degrees / 2.0).to_radians()
  (x, y) = (fan_radius * half_turn.sin(), fan_radius * half_turn.cos())

  for region in Region.all {
    <g
      class="region"
      class.aimed={region == aim}
      class.barred={region == barred}
      data-region={region.name}
      transform="translate(0 {pivot_y}) rotate({-swing.middle_of(region)})"
    >
      <path d="M0 0L{-x} {y}A{fan_radius} {fan_radius} 0 0 0 {x} {y}z"/>
      if region == wanted { <circle class="target" cy="255" r="22"/> }
      <text y={fan_radius - 18.0}>
        if region == barred { "Just wrapped" } else { {region.label} }
      </text>
    </g>
  }
}
