import test_tabs { BrowserTab, css, wait }
import ./career { Occasion }
import ./helpers { codes_up_to }
import ./player {
  an_answer, announced, at_the_interview, attend, clerks_knots, drawn_wraps, leave, next_try,
  open_game_with, please_everyone, reach_the_host, tie_knot, tuck, untie, wrap,
}

with test_tabs

fn asked(tab: BrowserTab) -> Text { tab.texts(css(".request li")).join(", ") }

// Attends again and again, until the first guest's request begins with these terms.
fn attend_until_asked(tab: BrowserTab, terms: Str, occasion: Occasion = :interview) {
  for _ in 0..100 {
    attend(tab, occasion)
    if asked(tab).starts_with(terms) { return }
    leave(tab)
  }

  panic("nobody asked for {terms}")
}

test "a guest says all that's wrong with a knot, which is collected all the same" {
  set_time_limit(120s)
  tab = open_game_with(clerks_knots)
  request = "4 wraps, More cloth on the left"
  attend_until_asked(tab, request)
  for (code, speech) in [
    ("RLRC", "Its heavier side isn't the left."),
    ("LRC", "It has 3 wraps, not 4. Its heavier side isn't the left."),
  ] {
    tie_knot(tab, code)
    expect tab.texts(css(".speech")) == [speech] and tab.is_visible("Collection: 4")
    next_try(tab)
    expect asked(tab) == request and tab.is_visible("Guest 1 of 3")
    expect tab.is_visible("Stirs: 0 of 3") and tab.is_visible("No knot has pleased yet.")
  }

  tie_knot(tab, "CRLC")
  expect tab.texts(css(".speech")) == ["Just what I asked for!"] and tab.is_visible("Guest 1 of 3")
  expect tab.texts(css(".worn .code")) == ["CRLC"] and drawn_wraps(tab, within: ".worn") == "CRLC"

  // Untie goes on as a press does.
  untie(tab)
  tie_knot(tab, "CRLC")
  expect tab.is_visible("Guest 2 of 3") and tab.has_text(css(".speech"), "already been worn")
}

test "stirs last all evening, and the third ends it" {
  set_time_limit(120s)
  tab = at_the_interview()
  wrap(tab, "LL")
  untie(tab)
  answer = an_answer(tab)
  tie_knot(tab, answer)
  next_try(tab)
  expect tab.is_visible("Guest 2 of 3") and tab.is_visible("Stirs: 1 of 3")
  for _ in 0..2 { tuck(tab) }
  expect announced(tab) == "He woke up!"
  expect tab.texts(css(".perk")) == ["You pleased 1 of the 3 guests, so there's no medal."]
  tab.press("escape")
  expect tab.is_visible("Stirs: 0 of 3") and tab.count(css(".clock")) == 0
  tab.click(css("[role=tab]", showing: "{answer.size} wraps"))
  expect tab.texts(css(".found .code")).has(answer)
}

test "a medal is announced on going on, and a hasty press leaves it showing" {
  set_time_limit(120s)
  way = each("space", "Untie", "Leave")
  tab = at_the_interview()
  please_everyone(tab)
  expect announced(tab) is none and tab.has_text(css(".advice"), "a gold medal!")
  if way == "space" { tab.press(way) } else { tab.click(way) }
  for _ in 0..4 {
    wait(250ms)
    tab.press("space")
    expect announced(tab) == "Gold medal!"
  }

  expect tab.has_text(css(".perk"), "all 3 guests") and tab.has_text(css(".perk"), "and 0 stirs.")
  wait(300ms)
  tab.press("space")
  expect tab.count(css(".clock")) == 0 and drawn_wraps(tab) == ""
}

test "guests come one at a time, each with a picture and a line, and show what they think" {
  set_time_limit(120s)
  tab = at_the_interview()
  expect tab.texts(css(".visit h2, .speech"))
    == ["The Receptionist", "“He can wait here. You go straight in.”"]
  expect tab.attribute(css(".visitor"), "data-guest") == "The Receptionist"
  expect tab.attribute(css(".visitor"), "data-opinion") == "waiting"

  answer = an_answer(tab)
  for (opinion, name) in [("pleased", "The Receptionist"), ("put_out", "The Head of Personnel")] {
    tie_knot(tab, answer)
    expect tab.attribute(css(".visitor"), "data-opinion") == opinion
    expect tab.attribute(css(".visitor"), "data-guest") == name and tab.is_visible(name)
    next_try(tab)
  }

  leave(tab)
  expect tab.count(css(".visitor")) == 0
}

test "the Founder is marked as the host, and is pleased by a Four-in-Hand from memory" {
  set_time_limit(120s)
  tab = at_the_interview()
  reach_the_host(tab)
  expect tab.is_visible("Guest 3 of 3") and tab.is_visible("Host")
  expect tab.texts(css(".visit h2, .speech"))
    == ["The Founder Host", "“I started out as a shoelace, you know.”"]
  expect asked(tab) == "4 wraps, The Four-in-Hand" and not tab.has_text(css(".play"), "LRLC")
  tie_knot(tab, "LRLC")
  expect asked(tab) == "4 wraps, The Four-in-Hand" and tab.has_text(css(".advice"), "a gold medal!")
}

test "only a refusal spells out the classic, and its letters stay until the evening ends" {
  set_time_limit(120s)
  hidden = "4 wraps, The Four-in-Hand"
  spelled_out = "4 wraps, The Four-in-Hand, LRLC"
  tab = at_the_interview()
  reach_the_host(tab)
  wrap(tab, "LL")
  untie(tab)
  expect tab.is_visible("Stirs: 1 of 3") and asked(tab) == hidden
  wrap(tab, "RLRL")
  expect tab.has_text(css(".advice"), "The cloth ran out") and asked(tab) == hidden
  next_try(tab)

  tie_knot(tab, "RLRC")
  expect tab.texts(css(".speech")) == ["It isn't the Four-in-Hand, which goes LRLC."]
  expect tab.is_visible("Stirs: 1 of 3") and asked(tab) == spelled_out
  next_try(tab)
  expect asked(tab) == spelled_out
  wrap(tab, "L")
  untie(tab)
  expect asked(tab) == spelled_out
  tie_knot(tab, "LRLC")
  expect tab.texts(css(".speech")) == ["Just what I asked for!"] and asked(tab) == spelled_out

  leave(tab)
  tab.click(css("[role=tab]", showing: "4 wraps"))
  expect tab.texts(css(".found .code")).has("RLRC")
  attend(tab)
  reach_the_host(tab)
  expect asked(tab) == hidden
}

test "a host whose classic has been worn says so, and can still be pleased" {
  set_time_limit(120s)
  tab = open_game_with(clerks_knots)
  attend_until_asked(tab, "4 wraps, More cloth on the left")
  tie_knot(tab, "LRLC")
  next_try(tab)
  tie_knot(tab, an_answer(tab))
  next_try(tab)
  expect tab.is_visible("Host") and not asked(tab).contains("Four-in-Hand")
  expect tab.has_text(css(".speech"), "I'd ask for the Four-in-Hand, but it's been worn.")
  tie_knot(tab, "LRLC")
  expect tab.has_text(css(".speech"), "already been worn") and not asked(tab).contains("LRLC")
  next_try(tab)
  please_everyone(tab)
  expect tab.has_text(css(".advice"), "a gold medal!")
}

fn advice(tab: BrowserTab) -> Text { tab.texts(css(".advice"))[0] }

test "the line under the stage goes by the guest's number of wraps, and Untie is only advice" {
  set_time_limit(120s)
  tab = open_game_with(codes_up_to(7))
  attend_until_asked(tab, "7 wraps", occasion: :opera)
  wrap(tab, "LR")
  expect advice(tab) == "Keep wrapping. That's 2 of the 7 wraps."
  wrap(tab, "CLRCC")
  expect advice(tab)
    == "Not the center twice! He stirs. This can't make a knot of 7 wraps. Untie, and try again."
  tuck(tab)
  expect drawn_wraps(tab) == "LRCLRC" and tab.is_visible("Already collected")
  expect tab.has_text(css(".refused"), "It has 6 wraps, not 7.")
}
