import ./cast { guests_at }
import ./catalog { knots_of_size }
import ./helpers { answers_to, knot_of, wraps_of }
import ./knot { Region }
import ./request { Wish }
import ./wording { terms_of }

fn pass(edit evening: Evening, seconds: F64, pace: F64 = 1.0) -> Move? {
  evening.advance(seconds, seconds, pace: pace)
}

fn tap(edit evening: Evening, region: Region) -> Move? {
  while evening.attempt.is_resting() or evening.attempt.aim() != region {
    expect evening.outcome() is none
    _ = pass(edit evening, 0.05)
  }

  evening.press()
  evening.release()
}

fn wrap(edit evening: Evening, code: Str) {
  for region in wraps_of(code) { expect tap(edit evening, region) == :wrapped(region) }
}

fn hold(edit evening: Evening) -> Move? {
  evening.press()
  pass(edit evening, 0.55)
}

fn tie(edit evening: Evening, code: Str) {
  wrap(edit evening, code)
  expect hold(edit evening) == :tucked(knot_of(code))
}

fn an_answer(evening: Evening) -> Text { answers_to(evening.request(), evening.worn)[0].code() }

fn please(edit evening: Evening) { tie(edit evening, an_answer(evening)) }

fn roll_for(request: Request, worn: [Knot] = []) -> Size {
  for roll in 0..100 {
    if next_request(:interview, worn, roll) == request { return roll }
  }

  panic("nobody at the interview asks for that")
}

// LRC has pleased the first guest, and `second` the next.
fn at_the_founder(second: Str = "CLRC") -> Evening {
  var evening = Evening(:interview, roll_for(Request { wraps: 3, wishes: [:begins(:left)] }))
  tie(edit evening, "LRC")
  wish: Wish = if second == "CLRC" { :begins(:center) } else { :centers(1) }
  evening.start_try(roll_for(Request { wraps: 4, wishes: [wish] }, worn: evening.worn))
  tie(edit evening, second)
  evening.start_try(0)
  expect evening.guest() == 2
  evening
}

// Pleases each guest before the host, and never with the classic.
fn at_the_host(occasion: Occasion, rolls: [u32; 8]) -> Evening {
  var evening = Evening(occasion, rolls[0])
  for guest in 1..guest_count(occasion) {
    expect not evening.is_host() and evening.request().wishes.all(wish => wish is not :classic(_))
    answers = answers_to(evening.request(), evening.worn + [classic_for(occasion).knot()])
    tie(edit evening, answers[0].code())
    evening.start_try(rolls[guest])
  }

  evening
}

test "each evening has its own tie, guests and clock, and opens with a rest" {
  evenings = Occasion.all.map(occasion => Evening(occasion, 0))
  expect evenings.map(it => it.attempt.tie.length) == [60, 80, 100, 120, 140, 160]
  expect evenings.map(it => it.seconds_left / 60.0) == [1.5, 2.0, 3.0, 4.0, 5.0, 6.0]
  expect Occasion.all.map(guest_count) == [3, 4, 5, 6, 7, 8]
  expect evenings.all(it => it.attempt.is_resting() and it.guest() == 0)
}

test "a refusal costs only time, and the guest waits with the same request" {
  request = Request { wraps: 4, wishes: [:heavier(:left)] }
  var evening = Evening(:interview, roll_for(request))
  tie(edit evening, "RLRC")
  expect evening.verdict() == some([:missed(:heavier(:left))])
  evening.start_try(1)
  expect evening.verdict() is none and evening.requests == [request] and evening.attempt.stirs == 0
  tie(edit evening, "CRLC")
  expect evening.verdict() == some([]) and evening.guest() == 0
  evening.start_try(1)
  expect evening.guest() == 1 and evening.worn == [knot_of("CRLC")]
}

test "a knot pleases once in an evening" {
  request = Request { wraps: 3, wishes: [:centers(1)] }
  var evening = Evening(:interview, roll_for(request))
  tie(edit evening, "LRC")
  evening.start_try(roll_for(request, worn: evening.worn))
  tie(edit evening, "LRC")
  expect evening.verdict() == some([:worn])
  evening.start_try(0)
  tie(edit evening, "RLC")
  expect evening.verdict() == some([])
  evening.start_try(each(0..20))
  expect evening.guest() == 2 and evening.request().wraps == 4
}

test "stirs outlast Untie, the cloth and the guest, and the third ends the evening" {
  var evening = Evening(:interview, 0)
  wrap(edit evening, "L")
  expect tap(edit evening, :left) == :repeated(:left)
  evening.start_try(0)
  wrap(edit evening, "LRLR")
  stopped_at = evening.seconds_left
  _ = pass(edit evening, 10.0)
  evening.start_try(0)
  expect evening.seconds_left == stopped_at and evening.guest() == 0
  please(edit evening)
  evening.start_try(0)
  expect evening.guest() == 1 and evening.attempt.stirs == 1
  expect hold(edit evening) == :slipped and evening.outcome() is none
  expect hold(edit evening) == :slipped and evening.outcome() == :woken
  evening.start_try(0)
  expect evening.outcome() == :woken
}

test "the medal goes by the time left as the last ring closes, and by the stirs" {
  (left, stirs, expected) = each(
    (45.0, 0, Medal.gold),
    (44.9, 0, Medal.silver),
    (60.0, 1, Medal.silver),
    (22.5, 0, Medal.silver),
    (22.5, 2, Medal.silver),
    (22.4, 0, Medal.bronze),
    (0.01, 2, Medal.bronze),
  )
  var evening = Evening(:interview, 0)
  for _ in 0..stirs { _ = hold(edit evening) }
  for _ in 0..2 {
    please(edit evening)
    evening.start_try(0)
  }

  wrap(edit evening, an_answer(evening))
  expect evening.outcome() is none

  // A whole second is exact in binary, which keeps the borderline cases on their line.
  evening.seconds_left = left + 1.0
  evening.press()
  _ = evening.advance(0.55, 1.0)
  expect evening.outcome() == :earned(expected)

  // Nothing that's done afterward takes it away.
  _ = pass(edit evening, 100.0)
  evening.leave()
  evening.start_try(0)
  expect evening.outcome() == :earned(expected)
}

test "the clock runs through rests and presses, at the swing's pace" {
  (pace, expected) = each((1.0, 80.0), (0.5, 85.0))
  var evening = Evening(:interview, 0)
  _ = pass(edit evening, 0.25, pace: pace)
  evening.press()
  expect pass(edit evening, 0.75, pace: pace) == :slipped
  _ = pass(edit evening, 9.0, pace: pace)
  expect evening.seconds_left == expected
}

test "however the frames fall, a tuck counts just if its ring closes with time left" {
  frame = each(0.016, 0.1, 0.5, 2.0)
  (pace, left, counts) = each(
    (1.0, 0.3, false),
    (1.0, 0.549, false),
    (1.0, 0.551, true),
    (0.5, 0.274, false),
    (0.5, 0.276, true),
  )
  var evening = Evening(:interview, 0)
  wrap(edit evening, "LRC")
  evening.seconds_left = left
  evening.press()
  for _ in 0..50 { _ = pass(edit evening, frame, pace: pace) }
  expect evening.release() is none
  expect (evening.verdict() is not none) == counts
  expect evening.outcome() == (if counts { none } else { some(Outcome.out_of_time) })
}

test "nothing is wrapped or tucked after leaving" {
  var evening = Evening(:interview, 0)
  wrap(edit evening, "LRC")
  _ = pass(edit evening, 0.5)
  evening.leave()
  expect hold(edit evening) is none and evening.release() is none
  expect evening.outcome() == :walked_out
}

test "every guest can be pleased, soon enough for gold" (rolls: [u32; 8]) {
  set_time_limit(120s)
  occasion = each(Occasion.all)
  var evening = Evening(occasion, rolls[0])
  please(edit evening)
  for guest in 1..guest_count(occasion) {
    expect evening.outcome() is none
    evening.start_try(rolls[guest])
    please(edit evening)
  }

  expect evening.outcome() == :earned(:gold)
}

test "the Founder asks for the Four-in-Hand, which earns gold with 50 s left" {
  var evening = at_the_founder()
  expect terms_of(evening.request()) == ["4 wraps", "The Four-in-Hand"]
  wrap(edit evening, "LRLC")
  evening.seconds_left = 50.55
  _ = hold(edit evening)
  expect evening.outcome() == :earned(:gold)
}

test "each host asks for the occasion's classic, and takes no other knot" (rolls: [u32; 8]) {
  set_time_limit(120s)
  (occasion, host, name, code) = each(
    (Occasion.interview, "The Founder", "The Four-in-Hand", "LRLC"),
    (Occasion.board_meeting, "The Chairwoman", "The Pratt", "LCLRC"),
    (Occasion.wedding, "The Bride", "The Half-Windsor", "LRCLRC"),
    (Occasion.opera, "The Soprano", "The St Andrew", "LRLCRLC"),
    (Occasion.banquet, "The President", "The Windsor", "LCRLCRLC"),
    (Occasion.coronation, "The Archbishop", "The Balthus", "LCRCLCRLC"),
  )
  var evening = at_the_host(occasion, rolls)
  expect evening.is_host() and guests_at(occasion)[evening.guest()].name == host
  expect terms_of(evening.request()) == ["{code.size} wraps", name]
  expect answers_to(evening.request(), []) == [knot_of(code)]
  tie(edit evening, code)
  expect evening.outcome() == :earned(:gold)
}

test "the Chairwoman refuses the Nicky, although it's a classic of five wraps" {
  var evening = at_the_host(:board_meeting, [0; 8])
  tie(edit evening, "LCRLC")
  expect evening.verdict() == some([:missed(:classic(:pratt))]) and evening.attempt.stirs == 0
}

test "the classic may please an earlier guest, and then the host asks for another knot" {
  var evening = at_the_founder(second: "LRLC")
  expect evening.request().wishes.all(wish => wish is not :classic(_))
  please(edit evening)
  expect evening.outcome() == :earned(:gold)
}

// Of the knots of four wraps, only the Four-in-Hand begins on the left.
test "no guest before the host needs the classic" {
  first = each(knots_of_size(3) + knots_of_size(4))
  for roll in 0..100 {
    expect answers_to(next_request(:interview, [], roll), [knot_of("LRLC")]).size > 0
    expect answers_to(next_request(:interview, [first], roll), [first, knot_of("LRLC")]).size > 0
  }
}
