// Every knot that there is, and what each is called.
import ./knot { Knot, Region }

// These are real knots, with their wraps as Fink and Mao give them in The 85 Ways to Tie a Tie.
pub table Classic | title: Str     | code: Str {
  oriental        | "Oriental"     | "LRC"
  four_in_hand    | "Four-in-Hand" | "LRLC"
  kelvin          | "Kelvin"       | "LRLRC"
  nicky           | "Nicky"        | "LCRLC"
  pratt           | "Pratt"        | "LCLRC"
  victoria        | "Victoria"     | "LRLRLC"
  half_windsor    | "Half-Windsor" | "LRCLRC"
  st_andrew       | "St Andrew"    | "LRLCRLC"
  plattsburgh     | "Plattsburgh"  | "LCRCLRC"
  cavendish       | "Cavendish"    | "LRLCRLRC"
  windsor         | "Windsor"      | "LCRLCRLC"
  grantchester    | "Grantchester" | "LRLRCLRLC"
  hanover         | "Hanover"      | "LRCLRCLRC"
  balthus         | "Balthus"      | "LCRCLCRLC"
}

// The longest tie has room for nine wraps.
pub const sizes: List<Int> = [3, 4, 5, 6, 7, 8, 9]
pub const knot_count: Int = sizes.sum(size => knots_of_size(size).size)

// Together these make 256 names, and there are 254 knots of up to nine wraps.
const adjectives: List<Text> = [
  "Modest", "Eager", "Punctual", "Quarterly", "Hostile", "Golden", "Acting", "Lateral",
  "Confidential", "Senior", "Strategic", "Diligent", "Itemized", "Executive", "Gross", "Honorary",
]

const nouns: List<Text> = [
  "Memo", "Handshake", "Merger", "Bonus", "Agenda", "Takeover", "Dividend", "Luncheon",
  "Audit", "Pension", "Deadline", "Portfolio", "Reshuffle", "Stapler", "Forecast", "Ladder",
]

pub fn Classic.knot(self) -> Knot {
  Knot.from_code(@code) else panic("the {@title} breaks the rules")
}

pub fn classic_of(knot: Knot) -> Classic? {
  code = knot.code()
  Classic.all.first_where(classic => classic.code == code)
}

table others(region: Region) -> (Region, Region) {
  :left   => (:right, :center)
  :center => (:right, :left)
  :right  => (:left, :center)
}

// All the knots of so many wraps. They grow backward from the two endings that hold a tuck.
pub fn knots_of_size(size: Int) -> List<Knot> {
  require size >= 3
  claim every knot in result { knot.wraps.size == size }

  var sequences: List<List<Region>> = [[:left, :right, :center], [:right, :left, :center]]
  for grown in 3..size {
    invariant every wraps in sequences { wraps.size == grown }

    sequences = sequences.flat_map(wraps => {
      (one, other) = others(wraps[0])
      [[one] + wraps, [other] + wraps]
    })
  }

  sequences
    .sorted_by(wraps => wraps.map(region => Int(region)))
    .map(wraps => Knot.from_wraps(wraps) else panic("grew a bad knot"))
}

// Numbers the knots from 0, shortest first. Each wrap is one of the two regions that may come
// before the next, which gives a binary digit. The first wrap of the ending has no such choice.
fn number_of(knot: Knot) -> Int {
  var digits = 1
  for i in reverse 1..knot.wraps.size {
    if i - 1 == knot.wraps.size - 3 { continue }
    digits = 2 * digits + (if knot.wraps[i - 1] == others(knot.wraps[i]).0 { 0 } else { 1 })
  }

  digits - 2
}

pub fn name_of(knot: Knot) -> Text {
  if classic_of(knot) is some(classic) { return classic.title }

  // The nouns shift by one on each round of the adjectives, so no pair comes twice.
  number = number_of(knot)
  round = number / adjectives.size
  "{adjectives[number % adjectives.size]} {nouns[(number + round) % nouns.size]}"
}
