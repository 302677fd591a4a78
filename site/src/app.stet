import ./acceptances
import ./attempt { Attempt }
import ./book { Book }
import ./cabinet
import ./career { rank_of }
import ./closing_story { ClosingStory }
import ./collection { Collection }
import ./commands
import ./evenings { Evenings }
import ./farewell { Farewell }
import ./game
import ./guest_card { GuestCard }
import ./house_rules { HouseRules }
import ./invitation { Invitation }
import ./medal { Medals }
import ./news
import ./options { Options }
import ./pictures/cloth { Weaves }
import ./presses
import ./progress
import ./promotion { Promotion }
import ./sound
import ./stage { Stage }
import ./workbench { Workbench }

// Whatever the handler, a knot is only collected once a tuck has made it.
claim before progress.record(knot) { Attempt.advance returned some(:tucked(knot)) }
claim before progress.save_again() { Attempt.advance returned some(:tucked(_)) }

claim never uses Collection.add except [
  progress.record,
  progress.save_again,
  progress.put_back_lost,
]

// A promotion is only accepted through its announcement.
claim never uses acceptances.record except [commands.accept_promotion]

// A medal is only added for an evening that has earned it, or from the two saves.
claim never uses Medals.add except [cabinet.record, Medals.joined_with]

// Nothing goes around the check of the Sound button.
claim never uses sound.pluck except [sound.play]

view Page() {
  <main
    class.out={game.is_out}
    on.keydown={presses.key_down(event)}
    on.keyup={presses.release(:key(event.code), event.time_stamp)}
  >
    <Weaves/>
    <header class="masthead">
      <h1>"The Ambitious Necktie"</h1>
      <p class="rank">"Rank: " <b>{rank_of(progress.collection)}</b></p>
      <a href="#collection">"Collection: {progress.collection.knots.size}"</a>
      <a href="#evenings">"Evenings"</a>
      <a href="#rules">"Rules"</a>
      <Options/>
    </header>
    if progress.is_unreadable {
      <p class="bad-save" role="alert">
        "Your saved collection couldn't be read. Your next discovery begins a new save, and a copy of the old one is kept."
      </p>
    }
    if cabinet.is_unreadable {
      <p class="bad-save" role="alert">
        "Your saved medals couldn't be read. Your next medal begins a new save, and a copy of the old one is kept."
      </p>
    }
    <div class="play">
      <Stage/>
      <div class="aside">
        if game.evening is some(evening) { <GuestCard evening={evening}/> }
        <Workbench/>
        if not game.is_out { <Invitation/> }
      </div>
    </div>
    <Book/>
    <Evenings/>
    <HouseRules/>
    if news.finale == :farewell
        and game.evening is some(evening)
        and game.outcome is some(outcome) {
      <Farewell evening={evening} outcome={outcome} on.close={commands.close_finale()}/>
    }
    if news.finale == :closing_story { <ClosingStory on.close={commands.close_finale()}/> }
    if news.promotion is some(won) {
      <Promotion key={won} won={won} on.close={commands.accept_promotion(won)}/>
    }
  </main>
}
