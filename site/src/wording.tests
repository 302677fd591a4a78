import ./helpers { knot_of }

fn complaints(request: Request, code: Str, is_worn: Bool = false) -> List<Text> {
  knot = knot_of(code)
  worn: List<Knot> = if is_worn { [knot] } else { [] }
  request.faults_of(knot, worn).map(fault => complaint(fault, request, knot))
}

expect terms_of(Request { wraps: 7, wishes: [:centers(3), :stars(4)] })
  == ["7 wraps", "Exactly 3 center wraps", "At least 4 stars"]

expect terms_of(Request { wraps: 8, wishes: [:begins(:center), :heavier(:right)] })
  == ["8 wraps", "Begin in the center", "More cloth on the right"]

expect complaints(Request { wraps: 7, wishes: [:centers(3), :stars(4)] }, "LCLRLRC")
  == ["It has 2 center wraps, not 3."]

expect complaints(Request { wraps: 6, wishes: [:heavier(:left)] }, "LRCRLC")
  == ["Its sides are equal, and I wanted more on the left."]

expect complaints(
  Request { wraps: 7, wishes: [:begins(:center), :stars(3)] },
  "LCLRLC",
  is_worn: true,
)
  == [
    "It has 6 wraps, not 7.",
    "It begins on the left, not in the center.",
    "It has 1 star, and I wanted at least 3.",
    "It has already been worn tonight.",
  ]

expect complaints(Request { wraps: 4, wishes: [:classic(:four_in_hand)] }, "RLRC")
  == ["It isn't the Four-in-Hand, which goes LRLC."]

expect [360.0, 90.0, 89.2, 59.5, 0.3, 0.0].map(clock_face)
  == ["6:00", "1:30", "1:30", "1:00", "0:01", "0:00"]

expect [45.0, 44.99, 125.25].map(finishing_time) == ["0:45.0", "0:44.9", "2:05.2"]
