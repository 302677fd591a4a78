import ./book { Book }
import ./career { rank_of }
import ./game
import ./house_rules { HouseRules }
import ./invitation { Invitation }
import ./options { Options }
import ./pictures/cloth { Weaves }
import ./progress
import ./promotion { Promotion }
import ./stage { Stage, press_key }
import ./workbench { Workbench }

view Page() {
  <main on.keydown={press_key(event)} on.keyup={game.release(:key(event.key))}>
    <Weaves/>
    <header id="top" class="masthead">
      <h1>"The Ambitious Necktie"</h1>
      <p class="rank">"Rank: " <b>{rank_of(progress.found)}</b></p>
      <a href="#collection">"Collection: {progress.found.knots.size}"</a>
      <a href="#rules">"Rules"</a>
      <Options/>
    </header>
    <div class="play">
      <Stage/>
      <div class="aside"><Workbench/><Invitation/></div>
    </div>
    <Book/>
    <HouseRules/>
    if game.promotion is some(won) {
      <Promotion won={won} on.close={game.accept_promotion()}/>
    }
  </main>
}
