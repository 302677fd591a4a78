// The cloths that the tie is cut from, which get finer with each occasion.
import ../career { Occasion }
import ../knot { Region }
import ../swing

pub table Cloth | label: Str     | face: Literal | trim: Literal | lining: Literal {
  polyester     | "polyester"    | "#d9483b"     | "#f8d9a0"     | "#9c2b2b"
  cotton        | "cotton"       | "#3474c9"     | "#e8f1ff"     | "#204a8c"
  wool          | "wool"         | "#2f9169"     | "#f2d06b"     | "#1b5e47"
  satin         | "satin"        | "#c2407f"     | "#ffc2dc"     | "#7e2455"
  silk          | "silk"         | "#6b48c4"     | "#f2c75c"     | "#42288a"
  gold          | "gold brocade" | "#edb738"     | "#fff4c9"     | "#b3282f"
}

pub fn cloth_for(occasion: Occasion) -> Cloth { Cloth.all[Int(occasion)] }

// The cloth of the first tie that's long enough for so many wraps.
pub fn cloth_for_size(size: Int) -> Cloth { cloth_for(career.first_with_room_for(size)) }

// The number in a pattern's id. A fill can't have text put into it, so a name wouldn't do.
pub fn Cloth.weave(self, region: Region) -> Int { Int(self) * Region.all.size + Int(region) }

// The fills that all the pictures share. Each weave is turned to lie along a wrap to each region.
pub view Weaves() {
  <svg class="weaves" width="0" height="0" aria-hidden="true">
    <defs>
      for cloth in Cloth.all {
        for region in Region.all {
          <pattern
            id="weave-{cloth.weave(region)}"
            width="16"
            height="16"
            patternUnits="userSpaceOnUse"
            patternTransform="rotate({45.0 + swing.middle_of(region)})"
          >
            <rect x="-1" y="-1" width="18" height="18" fill={cloth.face}/>
            <g fill={cloth.trim}><Motif cloth={cloth}/></g>
          </pattern>
        }
      }
      <linearGradient id="sheen">
        <stop offset="0" stop-color="#1a0b20" stop-opacity="0.3"/>
        <stop offset="0.35" stop-color="#fff" stop-opacity="0.14"/>
        <stop offset="0.6" stop-color="#1a0b20" stop-opacity="0"/>
        <stop offset="1" stop-color="#1a0b20" stop-opacity="0.38"/>
      </linearGradient>
    </defs>
  </svg>
}

view Motif(cloth: Cloth) {
  match cloth {
    :polyester => <path d="M0 2h16v2.5h-16zM0 6h16v0.8h-16z"/>
    :cotton => <circle cx="8" cy="8" r="2.4"/>
    :wool => <g opacity="0.45">
      <path d="M0 3h16v3h-16zM0 11h16v1h-16z"/><path d="M3 0h3v16h-3zM11 0h1v16h-1z"/>
    </g>
    :satin => <path d="M0 0h16v0.9h-15.1v15.1h-0.9zM7 7h3v3h-3z"/>
    :silk => <path d="M3 3l5 3 5-3-3 5 3 5-5-3-5 3 3-5z"/>
    :gold => <path d="M2 2q9 0 9 9-9 0-9-9zM12 12h2.5v2.5h-2.5z"/>
  }
}
