// The news of how an evening ended.
import ./announcement { Announcement }
import ./evening { Evening, Outcome, guest_count }
import ./pictures/dream { Dream }
import ./pictures/medallion { Medallion }
import ./wording { finishing_time }

fn title_of(outcome: Outcome) -> Text {
  match outcome {
    :earned(medal) => "{medal.label} medal!"
    :woken => "He woke up!"
    :out_of_time => "Time ran out!"
    :walked_out => "You left early"
  }
}

table story_of(outcome: Outcome) -> Str {
  :earned(:gold)   => "They'll talk of it for years. Nobody can recall who was wearing it."
  :earned(:silver) => "A triumph, very nearly. The tie is already going over its mistakes."
  :earned(:bronze) => "The last guest was pleased with one arm already in a coat."
  :woken           => "He asked where he was, and then he began to make conversation."
  :out_of_time     => "The chairs were stacked, and he was stacked along with them."
  :walked_out      => "The tie pleaded a prior engagement, and had him carried to a taxi."
}

pub view Farewell(evening: Evening, outcome: Outcome, on.close) {
  occasion = evening.occasion()
  guests = guest_count(occasion)

  <Announcement
    label="The end of the evening"
    eyebrow={occasion.title}
    title={title_of(outcome)}
    story={story_of(outcome)}
    answer="Go home"
    on.close={on.close()}
  >
    view picture() {
      if outcome is :earned(medal) {
        <Medallion medal={medal}/>
      } else {
        <Dream occasion={occasion}/>
      }
    }
    if outcome is :earned(_) {
      "You pleased all {guests} guests, with {finishing_time(evening.seconds_left)} left and {evening.attempt.stirs.with_noun("stir", "stirs")}."
    } else {
      "You pleased {evening.worn.size} of the {guests} guests, so there's no medal."
    }
  </Announcement>
}
