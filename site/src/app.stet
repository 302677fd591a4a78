import ./game
import ./pictures/cloth { Weaves }
import ./stage { Stage, press_key }

view Page() {
  <main on.keydown={press_key(event)} on.keyup={game.release(:key(event.key))}>
    <Weaves/>
    <header class="masthead"><h1>"The Ambitious Necktie"</h1></header>
    <Stage/>
  </main>
}
