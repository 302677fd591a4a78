import ./catalog { classic_of, knots_of_size }
import ./helpers { codes_up_to, collection_of }
import ./tie { Tie }

// A dress code at its edges. Of the knots that fill the occasion's tie, `just_even` is the least
// symmetrical that will do, and `just_uneven` the most symmetrical that won't.
table Edge      | count: Int | classic: Str | just_even: Str | just_uneven: Str {
  interview     | 3          | "LRLC"       | "CLRC"         | "RLRC"
  board_meeting | 6          | "LCLRC"      | "RLRLC"        | "RCRLC"
  wedding       | 10         | "LRCLRC"     | "CLRLRC"       | "RLCRLC"
  opera         | 14         | "LRLCRLC"    | "LCRCRLC"      | "CLRCLRC"
  banquet       | 18         | "LCRLCRLC"   | "CLCRCRLC"     | "CLCLRLRC"
  coronation    | 22         | "LCRCLCRLC"  | "LCLCRCLRC"    | "LRCLRCRLC"
}

// The knots that the earlier occasions need and `codes`, made up to `count` with uneven ones.
fn candidate(edge: Edge, codes: Str, count: Int) -> Collection {
  earlier = Edge.all[..Int(edge)].map(past => "{past.classic} {past.just_even}").join(" ")
  var collection = collection_of("{earlier} {codes}")
  for knot in collection_of(codes_up_to(7)).knots {
    if collection.knots.size < count and knot.symmetry() < 80 and classic_of(knot) is none {
      _ = collection.add(knot)
    }
  }

  expect collection.knots.size == count
  collection
}

test "each occasion's tie has room for just the wraps that it promises" {
  for occasion in Occasion.all {
    expect Tie(occasion.length).wraps_left() == occasion.most_wraps
  }
}

test "each occasion can be won with its own tie, and the next can't" {
  var knots = knots_of_size(3)
  for index, occasion in Occasion.all {
    knots.extend(knots_of_size(occasion.most_wraps))
    expect occasions_won(knots) == index + 1
  }
}

test "the interview needs all three of its demands" {
  codes = each("", "LRLC CLRC", "LRC RLRC CLRC", "LRC RLC LRLC")
  expect rank_of(collection_of(codes)) == "Applicant"
  expect rank_of(collection_of("LRC LRLC CLRC")) == "Junior Clerk"
  expect dream_of(collection_of("LRC LRLC CLRC")) == :board_meeting
}

test "each dress code is met by just enough, and missed by a little less of any demand" {
  wins = each(0..6)
  edge = Edge.all[wins]
  enough = candidate(edge, "{edge.classic} {edge.just_even}", edge.count)
  expect occasions_won(enough.knots) == wins + 1

  too_few = candidate(edge, "{edge.classic} {edge.just_even}", edge.count - 1)
  too_uneven = candidate(edge, "{edge.classic} {edge.just_uneven}", edge.count)
  all_but_the_classic =
    collection_of(codes_up_to(9)).knots.filter(knot => knot.code() != edge.classic)
  expect occasions_won(too_few.knots) == wins
  expect occasions_won(too_uneven.knots) == wins
  expect occasions_won(all_but_the_classic) == wins
}

test "the best symmetry is the highest among knots of just that size" {
  knots = collection_of("LRLC CLRC RLRC LRCRLC").knots
  expect best_symmetry(knots, 4) == 80
  expect best_symmetry(knots, 5) is none
}
