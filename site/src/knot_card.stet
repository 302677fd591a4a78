// A finished knot, drawn, named and rated.
import ./catalog { classic_of, name_of }
import ./knot { Knot, cloth_in, rating_for }
import ./pictures/cloth { Cloth }
import ./pictures/knot_picture { Portrait }

pub view KnotCard(knot: Knot, cloth: Cloth, heading: Str, ...article) {
  symmetry = knot.symmetry()
  <article class="knot-card" ...>
    <div class="frame"><Portrait knot={knot} cloth={cloth}/></div>
    <div class="words">
      <p class="eyebrow">{heading}</p>
      <h3>"The {name_of(knot)}"</h3>
      <p class="wraps">
        <span class="code">{knot.code()}</span> if classic_of(knot) is not none {
          " · a real classic"
        }
      </p>
      <Stars symmetry={symmetry}/>
      <p class="verdict">"{rating_for(symmetry).label}: {symmetry}% symmetry"</p>
      <p class="sides">
        "{cloth_in(knot.wraps, :left)} cm left, {cloth_in(knot.wraps, :right)} cm right"
      </p>
    </div>
  </article>
}

pub view Stars(symmetry: Int) {
  stars = rating_for(symmetry).stars

  <span class="stars" role="img" aria-label="{stars} of 5 stars">
    {"★".repeat(stars) + "☆".repeat(5 - stars)}
  </span>
}
