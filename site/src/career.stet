// The occasions that the tie dreams of, and what its collection needs for each.
import ./catalog { Classic }
import ./collection { Collection }
import ./knot { Knot }
import ./tie { Length }

// `rank` is what the tie is while it dreams of the occasion. Each length has room for one more wrap
// than the last.
pub table Occasion | title: Str             | rank: Str      | length: Length | most_wraps: Int {
  interview        | "The Job Interview"    | "Applicant"    | 60             | 4
  board_meeting    | "The Board Meeting"    | "Junior Clerk" | 80             | 5
  wedding          | "The Society Wedding"  | "Manager"      | 100            | 6
  opera            | "A Night at the Opera" | "Director"     | 120            | 7
  banquet          | "The State Banquet"    | "Tycoon"       | 140            | 8
  coronation       | "The Coronation"       | "Ambassador"   | 160            | 9
}

pub type Demand = count(Int) | classic(Classic) | symmetry(wraps: Int, percent: Int)

pub table dress_code(occasion: Occasion) -> List<Demand> {
  :interview     => [:count(3), :classic(:four_in_hand), :symmetry(4, 80)]
  :board_meeting => [:count(6), :classic(:pratt), :symmetry(5, 80)]
  :wedding       => [:count(10), :classic(:half_windsor), :symmetry(6, 83)]
  :opera         => [:count(14), :classic(:st_andrew), :symmetry(7, 90)]
  :banquet       => [:count(18), :classic(:windsor), :symmetry(8, 92)]
  :coronation    => [:count(22), :classic(:balthus), :symmetry(9, 100)]
}

pub fn classic_for(occasion: Occasion) -> Classic {
  claim dress_code(occasion).has(:classic(result))

  for demand in dress_code(occasion) {
    if demand is :classic(classic) { return classic }
  }

  panic("every dress code has a classic")
}

pub fn Demand.is_met(self, knots: [Knot]) -> Bool {
  claim result == match self {
    :count(count) => count <= knots.size
    :classic(classic) => any knot in knots { knot.code() == classic.code }
    :symmetry(wraps, percent) => any knot in knots {
      knot.wraps.size == wraps and percent <= knot.symmetry()
    }
  }

  match self {
    :count(count) => knots.size >= count
    :classic(classic) => knots.any(knot => knot.code() == classic.code)
    :symmetry(wraps, percent) =>
      knots.any(knot => knot.wraps.size == wraps and knot.symmetry() >= percent)
  }
}

pub fn best_symmetry(knots: [Knot], wraps: Int) -> Int? {
  claim every knot in knots {
    if knot.wraps.size == wraps { result is some(best) and knot.symmetry() <= best }
  }

  claim if result is some(best) {
    any knot in knots { knot.wraps.size == wraps and knot.symmetry() == best }
  }

  knots.filter(knot => knot.wraps.size == wraps).map(knot => knot.symmetry()).max()
}

fn is_dressed_for(occasion: Occasion, knots: [Knot]) -> Bool {
  claim result == every demand in dress_code(occasion) { demand.is_met(knots) }

  // No occasion is won without using the whole of its own tie.
  claim if result {
    any knot in knots { knot.wraps.size == occasion.most_wraps }
  }

  dress_code(occasion).all(demand => demand.is_met(knots))
}

// How many occasions the knots have won. They're won in order, so none can be skipped.
pub fn occasions_won(knots: [Knot]) -> Int {
  claim 0 <= result <= Occasion.all.size
  claim every i in 0..result { is_dressed_for(Occasion.all[i], knots) }
  claim if result < Occasion.all.size { not is_dressed_for(Occasion.all[result], knots) }

  Occasion.all.find_where(occasion => not is_dressed_for(occasion, knots)) else Occasion.all.size
}

pub proof fn a_discovery_never_demotes(before: [Knot], after: [Knot], discovery: Knot) {
  require after == before + [discovery]
  claim occasions_won(after) >= occasions_won(before)
}

// The occasion that the tie is working toward. Once it has won them all, it stays at the last.
pub fn dream_of(collection: Collection) -> Occasion {
  claim Int(result) == min(occasions_won(collection.knots), Occasion.all.size - 1)

  Occasion.all.get(occasions_won(collection.knots)) else :coronation
}

pub fn can_attend(collection: Collection, occasion: Occasion) -> Bool {
  claim result == every i in 0..=Int(occasion) { is_dressed_for(Occasion.all[i], collection.knots) }

  Int(occasion) < occasions_won(collection.knots)
}

pub fn Occasion.next(self) -> Occasion? { Occasion.all.get(Int(self) + 1) }

// The rank that comes of winning this occasion.
pub fn Occasion.reward(self) -> Str { @next()?.rank else "Sovereign" }

pub fn last_won(collection: Collection) -> Occasion? {
  claim occasions_won(collection.knots) == (if result is some(won) { Int(won) + 1 } else { 0 })

  Occasion.all.get(occasions_won(collection.knots) - 1)
}

// The promotion to announce to a player who has accepted the first `accepted` of them.
pub fn promotion_due(collection: Collection, accepted: Int) -> Occasion? {
  spec wins = occasions_won(collection.knots)
  claim (result is none) == (wins == 0 or wins <= accepted)
  claim if result is some(won) { Int(won) == wins - 1 }

  // No story is told again, or before it's earned.
  claim if result is some(won) {
    Int(won) >= accepted and is_dressed_for(won, collection.knots)
  }

  won = try last_won(collection)
  if Int(won) < accepted { none } else { won }
}

pub fn rank_of(collection: Collection) -> Text {
  last_won(collection)?.reward() else Occasion.interview.rank
}

pub fn fits_a_tie(knot: Knot) -> Bool {
  claim result == (knot.wraps.size <= 9)

  Occasion.all.any(occasion => occasion.most_wraps >= knot.wraps.size)
}

pub fn first_with_room_for(wraps: Int) -> Occasion {
  Occasion.all.first_where(occasion => occasion.most_wraps >= wraps)
    else panic("no tie is that long")
}
