import ./catalog { knots_of_size }
import ./helpers { collection_of }
import ./tie { Tie }

test "each occasion's tie has room for just the wraps that it promises" {
  for occasion in Occasion.all {
    expect Tie(occasion.length).wraps_left() == occasion.most_wraps
  }
}

test "each occasion can be won with its own tie, and the next can't" {
  var knots = knots_of_size(3)
  for index, occasion in Occasion.all {
    knots.extend(knots_of_size(occasion.most_wraps))
    expect occasions_won(knots) == index + 1
  }
}

test "the interview needs all three of its demands" {
  codes = each("", "LRLC CLRC", "LRC RLRC CLRC", "LRC RLC LRLC")
  expect rank_of(collection_of(codes)) == "Applicant"
  expect rank_of(collection_of("LRC LRLC CLRC")) == "Junior Clerk"
  expect dream_of(collection_of("LRC LRLC CLRC")) == :board_meeting
}

test "the best symmetry is the highest among knots of just that size" {
  knots = collection_of("LRLC CLRC RLRC LRCRLC").knots
  expect best_symmetry(knots, 4) == 80
  expect best_symmetry(knots, 5) is none
}
