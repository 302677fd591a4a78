import ./helpers { collection_of, knot_of }
import ./wording { terms_of }

fn faults(request: Request, code: Str, worn: Str = "") -> List<Fault> {
  request.faults_of(knot_of(code), collection_of(worn).knots)
}

// These rolls reach every knot of the first four occasions, with every choice of wishes.
fn all_requests(occasion: Occasion, worn: Str = "") -> Set<Request> {
  knots = collection_of(worn).knots
  Set.of(List.filled_by(48 * 5 * 4, roll => draw_request(occasion, knots, roll)))
}

test "a guest who wants four wraps and a heavier left finds every fault" {
  request = Request { wraps: 4, wishes: [:heavier(:left)] }
  expect faults(request, "RLRC") == [:missed(:heavier(:left))]
  expect faults(request, "LRC") == [:wrap_count, :missed(:heavier(:left))]
  expect faults(request, "LRC", worn: "LRC") == [:wrap_count, :missed(:heavier(:left)), :worn]
  expect faults(request, "CRLC") == []
}

test "a knot that has pleased is refused, and its mirror image isn't" {
  request = Request { wraps: 3, wishes: [:centers(1)] }
  expect faults(request, "LRC", worn: "LRC") == [:worn]
  expect faults(request, "RLC", worn: "LRC") == []
}

test "center wraps are counted exactly, and stars as a least" {
  request = Request { wraps: 7, wishes: [:centers(3), :stars(4)] }
  expect faults(request, "LCLRLRC") == [:missed(:centers(3))]
  expect faults(request, "LCRCRLC") == [] and faults(request, "CLRCRLC") == []
  expect faults(request, "LCRCLRC") == [:missed(:stars(4))]
  expect faults(Request { wraps: 7, wishes: [:centers(2)] }, "LCRCRLC") == [:missed(:centers(2))]
}

test "equal sides suit neither" {
  side = each(Region.left, Region.right)
  expect faults(Request { wraps: 6, wishes: [:heavier(side)] }, "LRCRLC")
    == [:missed(:heavier(side))]
}

test "the interview's guests ask for just what a knot of three or four wraps can give" {
  common: List<Wish> = [
    :begins(:left), :begins(:right), :centers(1), :heavier(:left), :heavier(:right), :stars(3),
  ]
  expected = common.map(wish => Request { wraps: 3, wishes: [wish] })
    + (common + [:begins(:center), :centers(2)]).map(wish => Request { wraps: 4, wishes: [wish] })
  expect all_requests(:interview) == Set.of(expected)
}

test "nobody asks for what only a worn knot could give" {
  after_one = all_requests(:interview, worn: "LRC")
  expect not after_one.has(Request { wraps: 3, wishes: [:begins(:left)] })
  expect not after_one.has(Request { wraps: 3, wishes: [:heavier(:right)] })
  expect after_one.has(Request { wraps: 3, wishes: [:centers(1)] })
  for request in all_requests(:interview, worn: "LRC RLC") { expect request.wraps == 4 }
}

test "from the opera on, a guest has two wishes" {
  expect all_requests(:opera).has(Request { wraps: 7, wishes: [:centers(3), :stars(4)] })
  expect Occasion.all.map(occasion => draw_request(occasion, [], 0).wishes.size)
    == [1, 1, 1, 2, 2, 2]
}

test "two wishes are of different kinds, and any two kinds can come together" {
  var pairs = Set<(Text, Text)>()
  for request in all_requests(:opera) {
    kinds: List<Text> = terms_of(request).map(term => term.cut(' ').0)
    expect kinds[1] != kinds[2]
    _ = pairs.add((kinds[1], kinds[2]))
  }

  expect pairs.size == 4 * 3
}
