import ./game
import ./pictures/cloth { Weaves }
import ./stage { Stage, press_key }
import ./workbench { Workbench }

view Page() {
  <main on.keydown={press_key(event)} on.keyup={game.release(:key(event.key))}>
    <Weaves/>
    <header class="masthead"><h1>"The Ambitious Necktie"</h1></header>
    <div class="play">
      <Stage/>
      <div class="aside"><Workbench/></div>
    </div>
  </main>
}
