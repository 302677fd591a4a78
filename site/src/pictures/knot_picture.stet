import ../knot { Knot, Region }
import ./cloth { Cloth, cloth_for_size }
import ./knot_shape { bands_of, build_of, core_of }

// The wraps so far, to go inside a larger picture.
pub view Bands(wraps: [Region], cloth: Cloth) {
  <g class="bands" stroke="#24122b" stroke-width="1.2" stroke-linejoin="round">
    <polygon points={core_of(wraps)} fill={cloth.lining}/>
    for band in bands_of(wraps) {
      <g class="band" data-region={band.region.name} data-layer={band.layer.name}>
        // A wrap that goes under shows the tie's plain lining.
        match band.layer {
          :over => <polygon points={band.points} fill="url(#weave-{cloth.weave(band.region)})"/>
          :under => <polygon points={band.points} fill={cloth.lining}/>
        }
        <polygon points={band.points} fill="url(#sheen)"/>
      </g>
    }
  </g>
}

// A finished knot in its collar.
pub view Portrait(knot: Knot, cloth: Cloth) {
  <svg class="portrait" viewBox="-80 -26 160 160" aria-hidden="true">
    <rect x="-80" y="-26" width="160" height="160" fill="#cfdcf0"/>
    <path d="M-56-26Q0 40 56-26z" fill="#e5a987"/>
    <g transform="translate(0 {build_of(knot.wraps).height})" stroke="#24122b" stroke-width="1.2">
      <path d="M-11-4Q-26 22-30 90H30Q26 22 11-4z" fill="url(#weave-{cloth.weave(:center)})"/>
      <path d="M-11-4Q-26 22-30 90H30Q26 22 11-4z" fill="url(#sheen)"/>
      <path d="M-4 0Q0 50 4 0z" fill="#24122b" opacity="0.35" stroke="none"/>
    </g>
    <path
      d="M0 4Q-40-4-56-28H-76Q-84 20-62 56zM0 4Q40-4 56-28H76Q84 20 62 56z"
      fill="#fbfcff"
      stroke="#94a5c6"
      stroke-width="1.2"
      stroke-linejoin="round"
    />
    <Bands wraps={knot.wraps} cloth={cloth}/>
  </svg>
}

// A knot that hasn't been tied yet, in tailor's chalk.
pub view Sketch(knot: Knot) {
  <svg class="portrait" viewBox="-80 -46 160 160" aria-hidden="true">
    <g fill="#1d2246" stroke="#6770ad" stroke-width="1.2" stroke-linejoin="round">
      <polygon points={core_of(knot.wraps)}/>
      for band in bands_of(knot.wraps) { <polygon points={band.points}/> }
    </g>
  </svg>
}
