// What an evening can earn, and the best that each occasion has.
import json { Json }
import ./career { Occasion }

pub table Medal | label: Str {
  bronze        | "Bronze"
  silver        | "Silver"
  gold          | "Gold"
}

pub fn medal_for(seconds_left: F64, seconds_allowed: F64, stirs: Int) -> Medal {
  claim (result == :gold) == (seconds_left >= seconds_allowed / 2.0 and stirs == 0)
  claim if result != :gold {
    (result == :silver) == (seconds_left >= seconds_allowed / 4.0)
  }

  if seconds_left >= seconds_allowed / 2.0 and stirs == 0 { return :gold }
  if seconds_left >= seconds_allowed / 4.0 { :silver } else { :bronze }
}

pub type Medals { best: Map<Occasion, Medal> }
  // No medal is ever lost or lowered.
  claim every method { @keeps(old self) }

pub Medals is Json

pub fn Medals.new() -> Medals {
  claim every occasion: Occasion { result.best_at(occasion) is none }

  Medals { best: Map() }
}

pub fn Medals.best_at(self, occasion: Occasion) -> Medal? { @best.get(occasion) }

pub fn Medals.is_all_gold(self) -> Bool {
  claim result == every occasion: Occasion { @best_at(occasion) == :gold }

  Occasion.all.all(occasion => @best_at(occasion) == :gold)
}

table worth(medal: Medal?) -> Int {
  none          => 0
  some(:bronze) => 1
  some(:silver) => 2
  some(:gold)   => 3
}

spec fn Medals.worth_at(self, occasion: Occasion) -> Int { worth(@best_at(occasion)) }

pub spec fn Medals.keeps(self, earlier: Medals) -> Bool {
  every occasion: Occasion { @worth_at(occasion) >= earlier.worth_at(occasion) }
}

pub spec fn Medals.has_at_least(self, occasion: Occasion, medal: Medal) -> Bool {
  @worth_at(occasion) >= worth(medal)
}

pub fn Medals.add(edit self, occasion: Occasion, medal: Medal) {
  claim @worth_at(occasion) == max(old @worth_at(occasion), worth(medal))
  claim every other: Occasion { other == occasion or @best_at(other) == old @best_at(other) }

  if worth(medal) > worth(@best_at(occasion)) { @best[occasion] = medal }
}

// The better of the two at each occasion.
pub fn Medals.joined_with(self, other: Medals) -> Medals {
  claim every occasion: Occasion {
    result.worth_at(occasion) == max(@worth_at(occasion), other.worth_at(occasion))
  }

  var joined = copy self
  for done, occasion in Occasion.all {
    invariant every each_one: Occasion {
      joined.worth_at(each_one)
        == max(@worth_at(each_one), if Int(each_one) < done { other.worth_at(each_one) } else { 0 })
    }

    if other.best_at(occasion) is some(medal) { joined.add(occasion, medal) }
  }

  joined
}
