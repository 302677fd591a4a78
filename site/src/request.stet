// What a guest asks of a knot, and how a request is drawn so that it can always be met.
import ./career { Occasion }
import ./catalog { Classic, knots_of_size }
import ./knot { Knot, Region, cloth_in, rating_for }

pub type Wish =
  | begins(Region)
  | centers(Int)
  | heavier(Region)
  | stars(at_least: Int)
  | classic(Classic)

pub data Request { wraps: Int, wishes: List<Wish> }
pub type Fault = wrap_count | missed(Wish) | worn

pub fn center_wraps(knot: Knot) -> Int { knot.wraps.count(region => region == :center) }

pub fn heavier_side(knot: Knot) -> Region? {
  left = cloth_in(knot.wraps, :left)
  right = cloth_in(knot.wraps, :right)
  if left == right { return none }
  if left > right { :left } else { :right }
}

pub fn stars_of(knot: Knot) -> Int { rating_for(knot.symmetry()).stars }

pub fn Wish.is_met_by(self, knot: Knot) -> Bool {
  spec left = cloth_in(knot.wraps, :left)
  spec right = cloth_in(knot.wraps, :right)
  claim match self {
    :begins(region) => result == (knot.wraps[0] == region)
    :centers(count) => result == (knot.wraps.count(region => region == :center) == count)
    :heavier(:left) => result == (left > right)
    :heavier(:right) => result == (right > left)
    :heavier(:center) => not result
    :stars(count) => result == (rating_for(knot.symmetry()).stars >= count)
    :classic(classic) => result == (knot.wraps == classic.knot().wraps)
  }

  match self {
    :begins(region) => knot.wraps[0] == region
    :centers(count) => center_wraps(knot) == count
    :heavier(side) => heavier_side(knot) == side
    :stars(count) => stars_of(knot) >= count
    :classic(classic) => knot == classic.knot()
  }
}

// Three stars and four are the same kind of wish, since one would make the other idle.
table is_same_kind(one: Wish, other: Wish) -> Bool {
  :begins(_)  | :begins(_)  => true
  :centers(_) | :centers(_) => true
  :heavier(_) | :heavier(_) => true
  :stars(_)   | :stars(_)   => true
  _           | _           => false
}

pub spec fn Request.is_met_by(self, knot: Knot) -> Bool {
  knot.wraps.size == @wraps and every wish in @wishes { wish.is_met_by(knot) }
}

// `worn` has the knots that have pleased someone already.
pub spec fn Request.can_be_met(self, worn: [Knot]) -> Bool {
  any knot: Knot { @is_met_by(knot) and not worn.has(knot) }
}

// Whether this is the kind of request that's drawn for the occasion's guests.
pub spec fn Request.suits(self, occasion: Occasion) -> Bool {
  has_wishes = if Int(occasion) < Int(Occasion.opera) {
    @wishes.size == 1
  } else {
    @wishes.size == 2 and not is_same_kind(@wishes[0], @wishes[1])
  }

  has_wishes
    and occasion.most_wraps - 1 <= @wraps <= occasion.most_wraps
    and every wish in @wishes {
      wish is not :classic(_) and if wish is :stars(count) { 3 <= count <= 4 }
    }
}

pub fn request_for(classic: Classic) -> Request {
  Request { wraps: classic.knot().wraps.size, wishes: [:classic(classic)] }
}

// The classic that's asked for by name, if there is one.
pub fn Request.classic(self) -> Classic? {
  if @wishes is [:classic(classic)] { classic } else { none }
}

// Everything that's wrong with a knot. It pleases if there's nothing.
pub fn Request.faults_of(self, knot: Knot, worn: [Knot]) -> List<Fault> {
  claim result.is_empty() == (@is_met_by(knot) and not worn.has(knot))
  claim result.has(:wrap_count) == (knot.wraps.size != @wraps)
  claim result.has(:worn) == worn.has(knot)
  claim every wish: Wish {
    result.has(:missed(wish)) == (@wishes.has(wish) and not wish.is_met_by(knot))
  }

  var faults = List<Fault>()
  if knot.wraps.size != @wraps { faults.push(:wrap_count) }
  for wish in @wishes {
    if not wish.is_met_by(knot) { faults.push(:missed(wish)) }
  }

  if worn.has(knot) { faults.push(:worn) }
  faults
}

fn unworn_knots(occasion: Occasion, worn: [Knot]) -> List<Knot> {
  claim every knot in result {
    occasion.most_wraps - 1 <= knot.wraps.size <= occasion.most_wraps and not worn.has(knot)
  }

  most = occasion.most_wraps
  (knots_of_size(most - 1) + knots_of_size(most)).filter(knot => not worn.has(knot))
}

fn wishes_met_by(knot: Knot) -> List<Wish> {
  claim every wish in result { wish.is_met_by(knot) }
  claim every wish in result {
    wish is not :classic(_) and if wish is :stars(count) { 3 <= count <= 4 }
  }

  var wishes: List<Wish> = [:begins(knot.wraps[0]), :centers(center_wraps(knot))]
  if heavier_side(knot) is some(side) { wishes.push(:heavier(side)) }
  if stars_of(knot) >= 3 { wishes.push(:stars(3)) }
  if stars_of(knot) >= 4 { wishes.push(:stars(4)) }
  wishes
}

// Chooses by the last digit of `roll`, written in the base that's the number of choices, and leaves
// the other digits for later choices.
fn pick<T: Copy + Equal>(choices: [T], edit roll: Size) -> T {
  claim choices.has(result)

  choice = choices[roll % choices.size]
  roll /= choices.size
  choice
}

// The request describes a knot that's chosen first, so there's always one that meets it. `roll` is
// a large random number.
pub fn draw_request(occasion: Occasion, worn: [Knot], roll: Size) -> Request {
  claim result.suits(occasion)
  claim result.can_be_met(worn)

  var digits = roll
  model = pick(unworn_knots(occasion, worn), edit digits)

  possible = wishes_met_by(model)
  first = pick(possible, edit digits)
  var wishes: List<Wish> = [first]
  if Int(occasion) >= Int(Occasion.opera) {
    wishes.push(pick(possible.filter(wish => not is_same_kind(wish, first)), edit digits))
  }

  Request { wraps: model.wraps.size, wishes }
}
