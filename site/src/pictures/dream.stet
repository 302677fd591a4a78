// What the tie dreams of: itself at each occasion, in a cloud whose middle is the origin.
import math { tau }
import ../career { Occasion }
import ./cloth { cloth_for }

const puff_count = 14

pub view Dream(occasion: Occasion) {
  <g class="dream" data-occasion={occasion.name}>
    for puff in 0..puff_count {
      turn = tau * F64(puff) / F64(puff_count)
      <circle cx={82.0 * turn.cos()} cy={60.0 * turn.sin()} r={23 + 4 * (puff % 2)} fill="#fbf3df"/>
    }
    <ellipse rx="90" ry="66" fill="#fbf3df"/>
    <g stroke="#24122b" stroke-width="2" stroke-linecap="round" stroke-linejoin="round">
      <g transform="translate(24 0) scale(0.94)"><Emblem occasion={occasion}/></g>
      <Dreamer occasion={occasion}/>
    </g>
  </g>
}

pub view Emblem(occasion: Occasion) {
  match occasion {
    :interview => <Briefcase/>
    :board_meeting => <Chart/>
    :wedding => <Cake/>
    :opera => <Curtains/>
    :banquet => <Dinner/>
    :coronation => <Crown/>
  }
}

view Dreamer(occasion: Occasion) {
  <g transform="translate(-58 0) rotate(8)">
    <path
      d="M-11-48H11L6-32 18 32 0 50-18 32-6-32zM-6-32H6"
      fill="url(#weave-{cloth_for(occasion).weave(:center)})"
    />
    for x in [-7, 7] {
      <ellipse cx={x} cy="16" rx="6" ry="7" fill="#fff" stroke-width="1.2"/>
      <circle cx={x + 2} cy="15" r="1.5"/>
    }
    <path d="M-7 28H7Q0 42-7 28z" fill="#fff" stroke-width="1.2"/>
  </g>
}

view Briefcase() {
  <g transform="rotate(9)">
    <path d="M-20-58h46v60h-46z" fill="#fff"/>
    <path d="M-12-48h16M-12-39h30M-12-31h30M-12-23h22" stroke="#94a5c6"/>
  </g>
  <path d="M-14-4v-9h28v9" fill="none" stroke-width="5"/>
  <rect x="-46" y="-4" width="92" height="54" rx="7" fill="#a8683c"/>
  <path d="M-46 16Q0 30 46 16" fill="none"/>
  <path d="M-7 16h14v14h-14z" fill="#f2c75c"/>
}

view Chart() {
  <path d="M-22 22-32 56M22 22 32 56M0 22v26" stroke="#a8683c" stroke-width="5"/>
  <rect x="-47" y="-48" width="94" height="72" rx="3" fill="#fff"/>
  <path
    d="M-36 16v-12h13v12zM-16 16v-22h13v22zM4 16v-17h13v17zM24 16v-38h13v38z"
    fill="#8db4ea"
    stroke="none"
  />
  <path d="M-36-8-12-24 6-14 34-39m-12 0h12v12" fill="none" stroke="#d9483b" stroke-width="4"/>
}

view Cake() {
  <path d="M-44 48v-28h88v28zM-31 20v-25h62v25zM-18-5v-22h36v22z" fill="#fff"/>
  <path
    d="M-40 27q10 14 20 0 10 14 20 0 10 14 20 0 10 14 20 0M-27 1q9 13 18 0 9 13 18 0 9 13 18 0M-14-21q7 11 14 0 7 11 14 0"
    fill="none"
    stroke="#f08fb4"
    stroke-width="3"
  />
  <path d="M0-29C-28-46-10-66 0-51 10-66 28-46 0-29z" fill="#d9483b"/>
  <path d="M-52 50H52" stroke-width="5"/>
}

view Curtains() {
  <path d="M-50-46H50V46H-50z" fill="#28326b"/>
  <path d="M-6-46H6L34 46H-34z" fill="#ffe28f" stroke="none"/>
  <path d="M-50-46H-8Q-16-4-42 10L-34 46H-50zM50-46H8Q16-4 42 10L34 46H50z" fill="#c0323c"/>
  <path d="M-54-52H54v11H-54zM-54 44H54v7H-54z" fill="#f2c75c"/>
  <path d="M-6 27V1l18-5V22" fill="none" stroke-width="3"/>
  <path d="M-12 28h3M6 23h3" stroke-width="9"/>
}

view Dinner() {
  <path d="M0-22V6M-30-22q0 16 30 16t30-16" fill="none" stroke="#d09a1e" stroke-width="4"/>
  for x in [-30, 0, 30] {
    <path d="M{x - 4} -22v-20h8v20z" fill="#fff"/>
    <path d="M{x} -60q9 14 0 14t0-14z" fill="#f59a2f" stroke="none"/>
  }
  <path d="M-42 46a42 40 0 0 1 84 0z" fill="#c9d1e6"/>
  <path d="M-30 36q3-17 18-21" fill="none" stroke="#fff" stroke-width="4"/>
  <path d="M-52 48H52" stroke-width="5"/>
}

view Crown() {
  <path d="M-50 24Q0 14 50 24 44 36 50 50 0 58-50 50-44 36-50 24z" fill="#6b48c4"/>
  <path d="M-32 8C-44-44 44-44 32 8z" fill="#c0323c"/>
  <path d="M-34 28-44-26-20-2 0-40 20-2 44-26 34 28z" fill="#f2c75c"/>
  <rect x="-38" y="18" width="76" height="14" rx="7" fill="#fff"/>
  <path d="M0-12l6 10-6 10-6-10z" fill="#3474c9"/>
  <path d="M-24 23v4M-8 23v4M8 23v4M24 23v4"/>
  <path d="M-45-31h0M0-45h0M45-31h0" stroke="#d09a1e" stroke-width="11"/>
}
