// Requests, complaints and the clock, in words.
import ./knot { Knot, Region }
import ./request { Fault, Request, Wish, center_wraps, heavier_side, stars_of }

fn place(region: Region) -> Text {
  if region == :center { "in the center" } else { "on the {region.name}" }
}

fn term_for(wish: Wish) -> Text {
  match wish {
    :begins(region) => "Begin {place(region)}"
    :centers(count) => "Exactly {count.with_noun("center wrap", "center wraps")}"
    :heavier(side) => "More cloth {place(side)}"
    :stars(count) => "At least {count} stars"
    :classic(classic) => "The {classic.title}"
  }
}

pub fn terms_of(request: Request) -> List<Text> {
  ["{request.wraps} wraps"] + request.wishes.map(term_for)
}

pub fn complaint(fault: Fault, request: Request, knot: Knot) -> Text {
  match fault {
    :wrap_count => "It has {knot.wraps.size} wraps, not {request.wraps}."
    :missed(:begins(region)) => "It begins {place(knot.wraps[0])}, not {place(region)}."
    :missed(:centers(count)) =>
      "It has {center_wraps(knot).with_noun("center wrap", "center wraps")}, not {count}."
    :missed(:heavier(side)) if heavier_side(knot) is none =>
      "Its sides are equal, and I wanted more {place(side)}."
    :missed(:heavier(side)) => "Its heavier side isn't the {side.name}."
    :missed(:stars(count)) =>
      "It has {stars_of(knot).with_noun("star", "stars")}, and I wanted at least {count}."
    :missed(:classic(classic)) => "It isn't the {classic.title}, which goes {classic.code}."
    :worn => "It has already been worn tonight."
  }
}

fn whole_ms(seconds: F64) -> Int {
  (seconds * 1000.0).to_int() else panic("the clock is broken")
}

fn minutes_and_seconds(seconds: Int) -> Text { "{seconds / 60}:{(seconds % 60).zero_pad(2)}" }

// This rounds up, so the clock shows 0:00 only once it has run out.
pub fn clock_face(seconds: F64) -> Text { minutes_and_seconds(whole_ms(seconds).ceil_div(1000)) }

// This rounds down, so a time that just misses a medal never looks as if it had made it.
pub fn finishing_time(seconds: F64) -> Text {
  tenths = whole_ms(seconds) / 100
  "{minutes_and_seconds(tenths / 10)}.{tenths % 10}"
}
