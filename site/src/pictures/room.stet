// The study at night. The stage's origin is the top of the knot, and the wall runs on past the
// stage's edges so that it fills a box of any shape.

pub view Room() {
  <defs>
    <pattern id="wallpaper" width="48" height="64" patternUnits="userSpaceOnUse">
      <rect width="48" height="64" fill="#222850"/>
      <path d="M0 0h3v64h-3zM25.5 24l5 8-5 8-5-8z" fill="#2a3160"/>
    </pattern>
    <radialGradient id="moonlight">
      <stop offset="0" stop-color="#b9c9ff" stop-opacity="0.3"/>
      <stop offset="1" stop-color="#b9c9ff" stop-opacity="0"/>
    </radialGradient>
  </defs>
  <rect x="-1500" y="-900" width="3000" height="2000" fill="url(#wallpaper)"/>
  <circle cx="-260" cy="-160" r="260" fill="url(#moonlight)"/>
  <NightWindow/>
  <Armchair/>
}

view NightWindow() {
  <g transform="translate(-268 -155)">
    <path d="M-66 85V-25a66 66 0 0 1 132 0V85z" fill="#10163a"/>
    <path d="M-22-62a23 23 0 1 0 13 36 19 19 0 0 1-13-36z" fill="#fdf1c4"/>
    <path
      d="M22-60h0M44-28h0M17-22h0M-50 8h0M30 10h0"
      stroke="#fdf1c4"
      stroke-width="3"
      stroke-linecap="round"
    />
    <path d="M-66 85V42h20V24h24v30h30V34h20v14h16V18h22v67z" fill="#28326b"/>
    <path
      d="M-40 32h4v5h-4zM-32 48h4v5h-4zM14 44h4v5h-4zM51 28h4v5h-4zM51 56h4v5h-4z"
      fill="#f2c75c"
    />
    <path
      d="M-66 85V-25a66 66 0 0 1 132 0V85zM0-91V85M-66-6H66M-76 87H76"
      fill="none"
      stroke="#5b6399"
      stroke-width="6"
    />
  </g>
}

view Armchair() {
  <g stroke="#10262b" stroke-width="3">
    <path d="M-325 900V90Q-345-45-215-50-190-175 0-175T215-50Q345-45 325 90V900z" fill="#1c4a4b"/>
    <path d="M-290 900V95Q-305-15-190-20-170-146 0-146T190-20Q305-15 290 95V900z" fill="#245d5a"/>
    <path
      d="M-135-72h0M135-72h0M-160-12h0M160-12h0M-250 30h0M250 30h0"
      stroke-width="9"
      stroke-linecap="round"
    />
  </g>
}
