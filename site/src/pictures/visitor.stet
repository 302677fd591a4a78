// A guest, who leans in over the owner's shoulder. The origin is the middle of the face.
import ../career { Occasion }
import ../cast { Hair, Hat, Trait, guests_at }

pub type Opinion = waiting | pleased | put_out

// The lists have different lengths, so that the colors keep falling in new combinations.
const skins: List<Literal> = ["#f3c9a8", "#a9714b", "#e0a878", "#7a4c33"]
const hair_colors: List<Literal> = ["#4a2c22", "#d9d9e3", "#b5562c"]
const coats: List<Literal> = ["#3474c9", "#c2407f", "#2f9169", "#d09a1e", "#8a68dd"]

// `place` is the guest's place in the occasion's line, from 0.
pub view Visitor(occasion: Occasion, place: Int, opinion: Opinion) {
  guest = guests_at(occasion)[place]
  shade = place + Int(occasion)
  skin = skins[shade % skins.size]
  coat = if guest.hat == :veil { "#fbfcff" } else { coats[shade % coats.size] }
  hair_color = hair_colors[shade % hair_colors.size]

  <g
    class="visitor"
    data-guest={guest.name}
    data-opinion={opinion.name}
    stroke="#24122b"
    stroke-width="2.5"
    stroke-linecap="round"
    stroke-linejoin="round"
  >
    if guest.hat == :veil {
      <path d="M0-66C-70-66-80 40-92 120H92C80 40 70-66 0-66z" fill="#eef1fb"/>
    }
    <g fill={hair_color}><BackHair hair={guest.hair}/></g>
    <path d="M-22 54Q-78 62-84 120L-92 900H92L84 120Q78 62 22 54z" fill={coat}/>
    <path d="M-24 54 0 122 24 54z" fill="#fbfcff"/>
    <g fill={skin}>
      <path d="M-15 40V58Q0 76 15 58V40z"/>
      <path d="M-42-6c-16-6-16 22 0 20M42-6c16-6 16 22 0 20"/>
      <ellipse rx="44" ry="52"/>
    </g>
    <g fill={hair_color}>
      <Fringe hair={guest.hair}/>
      <Feature feature={guest.feature}/>
    </g>
    <Expression opinion={opinion}/>
    <g fill={coat}><Headwear hat={guest.hat}/></g>
  </g>
}

view BackHair(hair: Hair) {
  match hair {
    :bald => <path d="M-38-30c-22 0-22 30-4 32M38-30c22 0 22 30 4 32"/>
    :parted => <path d="M-46 0C-60-76 60-76 46 0z"/>
    :bob => <path d="M-58 46C-76-96 76-96 58 46z"/>
    :bun => <g><circle cy="-68" r="20"/><path d="M-46 0C-60-76 60-76 46 0z"/></g>
    :curls => for step in -3..=3 {
      <circle cy="-50" r="18" transform="rotate({30 * step})"/>
    }
  }
}

view Fringe(hair: Hair) {
  match hair {
    :parted => <path d="M-44-12C-48-68 48-68 44-12Q36-34-16-38-34-32-44-12z"/>
    :bob => <path d="M-44-14C-48-68 48-68 44-14L36-30H-36z"/>
    :bun => <path d="M-44-10C-48-68 48-68 44-10Q24-22 0-44-24-22-44-10z"/>
    :bald | :curls => {}
  }
}

view Feature(feature: Trait) {
  match feature {
    :plain => {}
    :glasses => <g fill="#fff" fill-opacity="0.35">
      <circle cx="-18" cy="-4" r="14"/><circle cx="18" cy="-4" r="14"/><path d="M-4-6H4"/>
    </g>
    :monocle => <g fill="none" stroke="#f2c75c">
      <circle cx="18" cy="-4" r="14"/><path d="M31 2Q52 50 34 84"/>
    </g>
    :mustache => <path d="M0 17C-14 10-20 24-36 14-32 32-8 30 0 23 8 30 32 32 36 14 20 24 14 10 0 17z"/>
    :beard => <path d="M-43 10Q-44 70 0 84 44 70 43 10 34 30 24 30 24 46 0 46T-24 30Q-34 30-43 10z"/>
    :pearls => for step in -3..=3 {
      <circle
        cx={9 * step}
        cy={86 - 5 * step * step / 2}
        r="5.5"
        fill="#fdf1c4"
        stroke-width="1.5"
      />
    }
  }
}

view Expression(opinion: Opinion) {
  <path d="M-1 0Q-12 16 2 15" fill="none"/>
  match opinion {
    :waiting => <g fill="none">
      <path d="M-21-2h0M15-2h0" stroke-width="9"/><path d="M-27-20l16-2M11-24q9-6 17 1M-9 35H9"/>
    </g>
    :pleased => <g>
      <path d="M-26-1q8-11 16 0M10-1q8-11 16 0" fill="none" stroke-width="3.5"/>
      <path d="M-17 27Q0 58 17 27z" fill="#fff"/>
    </g>
    :put_out => <g fill="none" stroke-width="3.5">
      <path d="M-18-2h0M18-2h0" stroke-width="8"/>
      <path d="M-29-20l20 8M29-20l-20 8M-13 40Q0 27 13 40"/>
    </g>
  }
}

view Headwear(hat: Hat) {
  match hat {
    :bare => {}
    :cap => <g>
      <path d="M-42-38-56-66Q0-90 56-66L42-38z"/>
      <path d="M-44-40H44Q0-16-44-40z" fill="#2b1d33"/>
      <circle cy="-58" r="7" fill="#f2c75c"/>
    </g>
    :bowler => <path d="M-40-42C-44-102 44-102 40-42H58Q0-18-58-42z" fill="#3b3350"/>
    :top_hat => <g>
      <path d="M-34-44-40-116H40L34-44H60Q0-20-60-44z" fill="#3b3350"/>
      <path d="M-35-58H35v14h-70z"/>
    </g>
    :brim => <g>
      <ellipse cy="-44" rx="84" ry="14"/><path d="M-38-46C-38-96 38-96 38-46"/>
      <circle cx="26" cy="-58" r="12" fill="#ffc2dc"/>
    </g>
    :veil => for step in -2..=2 {
      <circle cy="-54" r="9" fill="#ffc2dc" transform="rotate({19 * step})"/>
    }
    :horns => <g>
      <path d="M-38-38Q-86-46-74-104-66-66-30-62zM38-38Q86-46 74-104 66-66 30-62z" fill="#fbf3df"/>
      <path d="M-47-30C-47-92 47-92 47-30z" fill="#c9d1e6"/>
    </g>
    :plume => <g>
      <path d="M6-50C-20-96 10-130 52-120 26-106 40-70 6-50z" fill="#fbf3df"/>
      <path d="M-43-30Q0-46 43-30L36-54Q0-72-36-54z"/>
    </g>
    :tiara => <path d="M-32-42-38-72-18-58 0-88 18-58 38-72 32-42Q0-54-32-42z" fill="#f2c75c"/>
    :miter => <g>
      <path d="M-38-32Q-58-84 0-128 58-84 38-32z" fill="#fbf3df"/>
      <path d="M0-104V-50M-17-84H17" stroke="#d09a1e" stroke-width="8"/>
    </g>
  }
}
