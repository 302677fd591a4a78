// The tie's owner, whose face shows how near he is to waking.
import ../attempt { Attempt }

pub type Mood = peaceful | troubled | peeking | awake | proud

pub fn mood_of(attempt: Attempt) -> Mood {
  if attempt.ending() is some(:tied(_)) { return :proud }
  match attempt.stirs {
    0 => :peaceful
    1 => :troubled
    2 => :peeking
    else => :awake
  }
}

pub view Sleeper(mood: Mood) {
  <g class="sleeper" data-mood={mood.name} stroke-linecap="round" stroke-linejoin="round">
    <Shirt/>
    // The key plays the jolt again whenever his mood changes.
    <g class="jolt" key={mood}>
      <g class="head">
        <Head/>
        <Face mood={mood}/>
        <Nightcap/>
      </g>
    </g>
    if mood is :peaceful | :troubled | :proud {
      <g class="snores" transform="translate(-112 -70)">
        <text>"z"</text>
        <text>"z"</text>
        <text>"z"</text>
      </g>
    }
  </g>
}

view Shirt() {
  <path
    d="M-70-22Q-150 8-235 32-315 58-335 200L-370 900H370L335 200Q315 58 235 32 150 8 70-22z"
    fill="#cfdcf0"
    stroke="#24122b"
    stroke-width="2.5"
  />
  <path d="M-50-70H50V8H-50z" fill="#cf8f6e"/>
  <path d="M-14 0V900M14 0V900" stroke="#b1c1de" stroke-width="2"/>
  for button in 0..6 {
    <circle cy={110 + 85 * button} r="5.5" fill="#fbfcff" stroke="#94a5c6"/>
  }
  for side in [-1, 1] {
    <g transform="scale({side} 1)">
      <path d="M243 36Q290 150 284 300V900H368L333 200Q314 62 243 36z" fill="#b9c8e4"/>
      <path d="M0 6Q44-2 56-42H74Q100 10 78 66z" fill="#fbfcff" stroke="#7d8fb5" stroke-width="2"/>
    </g>
  }
}

view Head() {
  <g fill="#efb894" stroke="#24122b" stroke-width="2.5">
    for side in [-1, 1] {
      <g transform="scale({side} 1)">
        <path d="M74-160q30-4 24 16 14 8 0 22l-24 10z" fill="#e4e4ee"/>
        <ellipse cx="87" cy="-104" rx="14" ry="20"/>
      </g>
    }
    <path d="M0-205C70-205 84-150 86-100 90-40 50-10 0-10S-90-40-86-100C-84-150-70-205 0-205z"/>
  </g>
  <path d="M-56-86h0M56-86h0" stroke="#e9917b" stroke-width="32" opacity="0.55"/>
}

view Face(mood: Mood) {
  <g stroke="#24122b" stroke-width="2.5">
    <g transform="translate(-35 -120)"><Eye is_open={mood == :awake}/></g>
    <g transform="translate(35 -120) scale(-1 1)"><Eye is_open={mood is :awake | :peeking}/></g>
    if mood == :proud {
      <path d="M-24-54Q0-8 24-54z" fill="#6d2733"/>
    } else {
      <ellipse class="mouth" cy="-46" rx="11" ry="11" fill="#6d2733"/>
    }
    <path
      d="M0-80C-28-92-38-58-66-72-58-42-14-44 0-62 14-44 58-42 66-72 38-58 28-92 0-80z"
      fill="#e4e4ee"
    />
    <path d="M-9-112C-28-84-16-73 0-73S28-84 9-112" fill="#e99f80"/>
  </g>
}

view Eye(is_open: Bool) {
  if is_open {
    <circle r="14" fill="#fff"/>
    <circle cx="3" cy="6" r="4" fill="#24122b"/>
  } else {
    <path d="M-15 0Q0 14 15 0" fill="none" stroke-width="3.5"/>
  }
  <path
    class="brow"
    class.raised={is_open}
    d="M-22-12Q-8-32 18-20q2 8-6 7Q-6-16-22-12z"
    fill="#e4e4ee"
    stroke-width="2"
  />
}

view Nightcap() {
  <g stroke="#24122b" stroke-width="2.5">
    <path
      d="M76-172C66-250-20-268-78-238-112-220-132-192-136-160-118-184-98-196-72-198L-76-170z"
      fill="#7f8fdc"
    />
    <path
      d="M44-190Q36-222 14-241M4-196Q-4-226-26-244M-38-192Q-42-218-62-237"
      fill="none"
      stroke="#b8c2f3"
      stroke-width="9"
    />
    <path d="M-82-158Q0-186 82-158q8-14-4-25Q0-210-78-183q-12 11-4 25z" fill="#fbfcff"/>
    <circle cx="-137" cy="-152" r="15" fill="#fbfcff"/>
  </g>
}
