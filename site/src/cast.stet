// Who comes to each occasion, in the order that they come.
import ./career { Occasion }

pub type Hair = bald | parted | bob | bun | curls
pub type Hat = bare | cap | bowler | top_hat | brim | veil | horns | plume | tiara | miter
pub type Trait = plain | glasses | monocle | mustache | beard | pearls
pub data Guest { name: Text, hair: Hair, hat: Hat, feature: Trait, line: Text }

fn guest(name: Str, hair: Hair, hat: Hat, feature: Trait, line: Str) -> Guest {
  Guest { name, hair, hat, feature, line }
}

pub table guests_at(occasion: Occasion) -> List<Guest> {
  :interview     => [
    guest("The Receptionist", :bob, :bare, :pearls, "He can wait here. You go straight in."),
    guest(
      "The Head of Personnel",
      :bun,
      :bare,
      :glasses,
      "Where do you see yourself in five wraps?",
    ),
    guest("The Founder", :bald, :bowler, :mustache, "I started out as a shoelace, you know."),
  ]
  :board_meeting => [
    guest("The Secretary", :parted, :bare, :glasses, "Shall I minute the snoring as a yes?"),
    guest("The Treasurer", :bald, :bare, :beard, "We're looking to tighten things up."),
    guest("The Consultant", :curls, :bare, :plain, "Let's circle back. Twice, if there's cloth."),
    guest("The Chairwoman", :bun, :bare, :pearls, "At last, someone who can tie up a loose end."),
  ]
  :wedding       => [
    guest("The Usher", :parted, :top_hat, :plain, "Bride's side, groom's side, or center?"),
    guest("The Great-Aunt", :curls, :brim, :glasses, "I knew you when you were a bib."),
    guest("The Vicar", :bald, :bare, :glasses, "I'm told that you do this professionally."),
    guest("The Groom", :curls, :top_hat, :mustache, "Quick, show me. I have to tie one at three."),
    guest("The Bride", :bob, :veil, :pearls, "Be lovely, but do remember whose day it is."),
  ]
  :opera         => [
    guest("The Doorman", :parted, :cap, :mustache, "Is the gentleman with you?"),
    guest("The Critic", :bald, :bare, :monocle, "I've written the review. Do live down to it."),
    guest("The Patroness", :bun, :plume, :pearls, "I never listen, dear. I come to look."),
    guest("The Tenor", :parted, :bare, :beard, "I die in ten minutes. It takes forty."),
    guest("The Conductor", :curls, :bare, :glasses, "He's snoring in B flat. We'll transpose."),
    guest("The Soprano", :bob, :horns, :plain, "It isn't over until I say so."),
  ]
  :banquet       => [
    guest("The Butler", :bald, :bare, :plain, "Will sir be dipping in the soup tonight?"),
    guest("The Spy", :bob, :bowler, :glasses, "The last tie was wired. Are you?"),
    guest("The Admiral", :bald, :cap, :beard, "I've done thirty knots in a headwind."),
    guest("The Duchess", :curls, :tiara, :pearls, "Are you one of the Shropshire Paisleys?"),
    guest("The General", :parted, :plume, :mustache, "Feint left, and then take the center!"),
    guest("The Envoy", :parted, :top_hat, :monocle, "My country hopes for closer ties."),
    guest("The President", :bun, :bare, :glasses, "He's the best listener I've met all year."),
  ]
  :coronation    => [
    guest("The Page", :bob, :cap, :plain, "I've carried this cushion since Tuesday."),
    guest("The Herald", :curls, :plume, :mustache, "HOW DO YOU SPELL POLYESTER?"),
    guest("The Poet Laureate", :curls, :bare, :beard, "Nothing rhymes with Balthus. I've checked."),
    guest("The Royal Tailor", :bald, :bare, :glasses, "I've dressed three kings. All were awake."),
    guest("The Prime Minister", :parted, :top_hat, :plain, "I also swing left, right and center."),
    guest("The Pretender", :parted, :brim, :monocle, "By rights, that collar is mine."),
    guest("The Dowager Queen", :bun, :tiara, :pearls, "One has seen Windsors before."),
    guest("The Archbishop", :bald, :miter, :beard, "Blessed be the tie that binds."),
  ]
}
