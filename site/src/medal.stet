// What an evening can earn.

// The lowest comes first.
pub table Medal | label: Str {
  bronze        | "Bronze"
  silver        | "Silver"
  gold          | "Gold"
}

pub fn medal_for(seconds_left: F64, seconds_allowed: F64, stirs: Int) -> Medal {
  claim (result == :gold) == (seconds_left >= seconds_allowed / 2.0 and stirs == 0)
  claim if result != :gold {
    (result == :silver) == (seconds_left >= seconds_allowed / 4.0)
  }

  if seconds_left >= seconds_allowed / 2.0 and stirs == 0 { return :gold }
  if seconds_left >= seconds_allowed / 4.0 { :silver } else { :bronze }
}
