// A medal on its ribbon, about the origin. With none, it's the place where one would hang.
import ../medal { Medal }

table metal_of(medal: Medal) -> (Literal, Literal) {
  :bronze => ("#cd8248", "#8a4f26")
  :silver => ("#dde3f0", "#8792b0")
  :gold   => ("#f2c75c", "#b87d0a")
}

pub view Medallion(medal: Medal?) {
  if medal is none {
    <circle cy="30" r="52" fill="none" stroke="#6770ad" stroke-width="3" stroke-dasharray="9 9"/>
  }

  won = medal else return
  (face, relief) = metal_of(won)

  <g
    class="medallion"
    data-medal={won.name}
    stroke="#24122b"
    stroke-width="2.5"
    stroke-linejoin="round"
  >
    <path d="M44-86H12L-16-14H16z" fill="#9c2b2b"/>
    <path d="M-44-86H-12L16-14H-16z" fill="#d9483b"/>
    <circle cy="30" r="52" fill={face}/>
    <circle cy="30" r="42" fill="none" stroke={relief}/>
    <path d="M-9-2H9L5 10 14 50 0 63-14 50-5 10z" fill={relief} stroke="none"/>
  </g>
}
