// Where each occasion is held. As with the study, the origin is the top of the knot, and the walls
// run on past the stage's edges. The right is kept clear for the guest.
import ../career { Occasion }
import ./dream { Emblem }

table Decor   | wall: Literal | trim: Literal | seat: Literal | frame: Literal {
  office      | "#41606e"     | "#385360"     | "#59617a"     | "#343a4f"
  boardroom   | "#56382b"     | "#442b21"     | "#6d2733"     | "#42161f"
  garden      | "#55457f"     | "#624f8f"     | "#f3d9e3"     | "#fbfcff"
  opera_box   | "#6e1d2c"     | "#571523"     | "#a82c39"     | "#d09a1e"
  dining_hall | "#1c4a3f"     | "#26594c"     | "#28407f"     | "#d09a1e"
  abbey       | "#4a4a68"     | "#3e3e59"     | "#42288a"     | "#edb738"
}

pub view Venue(occasion: Occasion) {
  decor = Decor.all[Int(occasion)]

  <g class="venue" data-venue={decor.name} stroke-linecap="round" stroke-linejoin="round">
    <defs>
      <pattern id="paneling" width="72" height="72" patternUnits="userSpaceOnUse">
        <rect x="-1" y="-1" width="74" height="74" fill={decor.wall}/>
        <g fill={decor.trim}><Paneling decor={decor}/></g>
      </pattern>
    </defs>
    <rect x="-1500" y="-900" width="3000" height="2000" fill="url(#paneling)"/>
    <g stroke="#24122b" stroke-width="2.5">
      match decor {
        :office => <Office/>
        :boardroom => <Boardroom/>
        :garden => <Garden/>
        :opera_box => <OperaBox/>
        :dining_hall => <DiningHall/>
        :abbey => <Abbey/>
      }
      <path d="M-135 900V-110Q-135-170 0-176 135-170 135-110V900z" fill={decor.frame}/>
      <path d="M-119 900V-104Q-119-154 0-160 119-154 119-104V900z" fill={decor.seat}/>
      if decor != :opera_box {
        <path d="M-345-22H-185v14H-205V900H-325V-8H-345z" fill={decor.frame}/>
        <g transform="translate(-265 -74)" stroke-width="2"><Emblem occasion={occasion}/></g>
      }
    </g>
  </g>
}

view Paneling(decor: Decor) {
  match decor {
    :office => <path d="M0 0h2v72h-2z"/>
    :boardroom => <path d="M0 0h8v72h-8zM20 0h2v72h-2zM56 0h2v72h-2z"/>
    :garden => <path d="M0 0h36v72h-36z"/>
    :opera_box => <path d="M0 0h14v72h-14zM38 0h7v72h-7z"/>
    :dining_hall => <path d="M36 12l14 24-14 24-14-24z"/>
    :abbey => <path d="M0 0h72v3h-69v33h69v3h-33v33h-3v-33h-36z"/>
  }
}

view Office() {
  <path d="M-348-256h160v112h-160z" fill="#9dc4e8"/>
  <path d="M-345-246h154M-345-230h154M-345-214h154M-345-198h154" stroke="#e4e4ee" stroke-width="9"/>
  <path d="M-200-256v92" stroke-width="1.5"/>
  <circle cx="140" cy="-228" r="30" fill="#fbfcff" stroke-width="5"/>
  <path d="M140-249v21l13 8" fill="none" stroke-width="3.5"/>
}

view Boardroom() {
  <path d="M-700-258H700v104H-700z" fill="#f0a46b" stroke-width="6"/>
  for block in -5..5 {
    <g transform="translate({140 * block} -157)">
      <path d="M0 0v-42h24v-28h30v44h22v-56h26v34h38V0z" fill="#5a4a78" stroke="none"/>
      <path d="M0 0v-100" stroke-width="6"/>
    </g>
  }
}

view Garden() {
  for swag in -3..3 {
    <g transform="translate({240 * swag} -266)">
      <path d="M0 0Q120 60 240 0" fill="none"/>
      <path d="M20 9l34 12-26 30zM103 29h34l-17 36zM186 21l34-12-8 42z" fill="#ffc2dc"/>
      <path d="M78 38h0M162 38h0" stroke="#ffe28f" stroke-width="16"/>
    </g>
  }
  for (x, y) in [(-340, -186), (-296, -176), (338, -206)] key x {
    <path d="M{x} {y + 28}c-44-28-18-62 0-40 18-22 44 12 0 40q-8 30 0 60" fill="#f08fb4"/>
  }
}

view OperaBox() {
  <path d="M-372-270H-150V60H-372z" fill="#161a3d"/>
  <path d="M-270-270h16L-196-8H-328z" fill="#ffe28f" opacity="0.55" stroke="none"/>
  <path d="M-372-8H-150V900H-372z" fill="#8a4f26"/>

  // The tenor, far below, is dying.
  <path d="M-272-70-290-8H-234L-252-70zM-270-64l-26-22M-254-64l26-26" fill="#6b48c4"/>
  <circle cx="-262" cy="-84" r="15" fill="#efb894"/>
  <ellipse cx="-262" cy="-79" rx="3" ry="5" fill="#6d2733"/>
  <path
    d="M-250-124v-26l18-5v26M-256-123h4M-238-128h4"
    fill="none"
    stroke="#fbf3df"
    stroke-width="5"
  />
  <path
    d="M-380-270h90Q-300-150-352-100L-338 60H-380zM-140-270h-94Q-224-150-172-100L-186 60H-140z"
    fill="#c0323c"
  />
  for swag in -6..6 {
    <path
      d="M{120 * swag} -400v140q60 48 120 0v-140z"
      fill="#a82c39"
      stroke="#f2c75c"
      stroke-width="5"
    />
  }
}

view DiningHall() {
  for x in [-310, -220, 325] {
    <g transform="translate({x} -270)">
      <path d="M-30-200H30V112L0 92-30 112z" fill="#c0323c"/>
      <path d="M0 26l16 22-16 22-16-22z" fill="#f2c75c"/>
    </g>
  }
  <g transform="translate(140 -232)">
    <path d="M0-300V22M-42 0q0 22 42 22T42 0" fill="none" stroke="#edb738" stroke-width="5"/>
    <path d="M-42-8h0M42-8h0M-20 2h0M20 2h0" stroke="#fdf1c4" stroke-width="12"/>
    <path
      d="M-26 26l4 9-4 9-4-9zM0 30l4 9-4 9-4-9zM26 26l4 9-4 9-4-9z"
      fill="#dff3ff"
      stroke="none"
    />
  </g>
}

view Abbey() {
  for x in [-430, -265, 430] {
    <g transform="translate({x} -170)">
      <path d="M-62 110V-20Q-56-72 0-98 56-72 62-20V110z" fill="#3474c9" stroke-width="6"/>
      <path d="M-60 20h40v45h-40zM20 20h40v45H20zM-20 65h40v43h-40z" fill="#c0323c"/>
      <circle cy="-26" r="34" fill="#2f9169"/>
      <path d="M0-60l9 25 25 9-25 9-9 25-9-25-25-9 25-9z" fill="#f2c75c"/>
    </g>
  }
  <path d="M-135-110V-206L-100-180 0-300 100-180 135-206V-110z" fill="#edb738"/>
}
