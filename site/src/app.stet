import ./catalog { Classic }
import ./pictures/cloth { Weaves, cloth_for_size }
import ./pictures/knot_picture { Portrait }

view Page() {
  <main class="flow">
    <Weaves/>
    <h1>"The Ambitious Necktie"</h1>
    <div class="row">
      for classic in Classic.all {
        <figure style.width="180px">
          <Portrait knot={classic.knot()} cloth={cloth_for_size(classic.code.size)}/>
          <figcaption>{classic.title}</figcaption>
        </figure>
      }
    </div>
  </main>
}
