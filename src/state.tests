const flood = Warning { hazard: "flood", level: 1, number: 1 }
const worse = Warning { hazard: "flood", level: 2, number: 7 }

fn at(minute: Int) -> Moment { Moment.from_seconds(60 * minute) }

fn State.verdict(self, county: County, warning: Warning) -> rulings.Verdict? {
  @ruling(county, warning)?.verdict
}

test "a cancellation in one county leaves the others, and a late extension doesn't undo it" {
  var state = State {}
  state.publish(Bulletin(flood, at(0), :in_force(at(60)), :counties(["adams", "boone"])))
  state.publish(Bulletin(flood, at(20), :cancel, :counties(["adams"])))
  expect state.verdict("boone", flood) == :until(at(60))

  state.publish(Bulletin(flood, at(10), :in_force(at(90)), :counties(["adams", "boone"])))
  expect state.verdict("adams", flood) == :canceled
  expect state.verdict("boone", flood) == :until(at(90))
}

test "a cancellation may arrive before the start" {
  var state = State {}
  state.publish(Bulletin(flood, at(20), :cancel, :counties(["adams"])))
  state.publish(Bulletin(flood, at(0), :in_force(at(60)), :counties(["adams"])))
  expect state.verdict("adams", flood) == :canceled
}

test "an upgrade replaces a warning in its counties, and a late extension doesn't bring it back" {
  var state = State {}
  state.publish(Bulletin(flood, at(0), :in_force(at(60)), :counties(["adams", "boone"])))
  state.publish(Bulletin(flood, at(20), :upgrade(worse, at(80)), :counties(["adams"])))
  state.publish(Bulletin(flood, at(10), :in_force(at(90)), :counties(["adams", "boone"])))
  expect state.verdict("adams", flood) == :upgraded
  expect state.verdict("adams", worse) == :until(at(80))
  expect state.verdict("boone", flood) == :until(at(90))
  expect state.verdict("boone", worse) is none
}

test "a late upgrade doesn't start a warning that has since been canceled" {
  var state = State {}
  state.publish(Bulletin(flood, at(0), :in_force(at(60)), :counties(["adams"])))
  state.publish(Bulletin(worse, at(30), :cancel, :counties(["adams"])))
  state.publish(Bulletin(flood, at(20), :upgrade(worse, at(80)), :counties(["adams"])))
  expect state.verdict("adams", flood) == :upgraded
  expect state.verdict("adams", worse) == :canceled
}

test "a star overrules older bulletins in every county, whichever arrives first" {
  bulletins = [
    Bulletin(flood, at(0), :in_force(at(60)), :counties(["adams", "boone"])),
    Bulletin(flood, at(5), :cancel, :everywhere),
    Bulletin(flood, at(20), :in_force(at(90)), :counties(["clay"])),
    Bulletin(flood, at(20), :cancel, :everywhere),
    Bulletin(flood, at(21), :in_force(at(90)), :counties(["boone"])),
  ]
  var state = State {}
  first = each(0..5)
  stride = each(1..5)
  for i in 0..5 { state.publish(bulletins[(first + i * stride) % 5]) }

  for county in ["adams", "clay", "dane"] {
    expect state.ruling(county, flood) == Ruling { issued: at(20), verdict: :canceled }
  }

  expect state.board(["adams", "boone", "clay"], at(0))
    == Map.of_pairs([(("boone", flood), at(90))])
}

test "a board has only its own counties' warnings, up to the instant at which they end" {
  var state = State {}
  state.publish(
    Bulletin(flood, at(0), :in_force(at(60)), :counties(["adam", "adams", "boone", "clay"]))
  )
  state.publish(Bulletin(flood, at(1), :cancel, :counties(["boone"])))
  expect state.board(["adam", "boone", "dane"], at(60) - 1us)
    == Map.of_pairs([(("adam", flood), at(60))])
  expect state.board(["adam", "boone", "dane"], at(60)).is_empty()
}

test "a ruling is forgotten 30 days after it was issued" {
  var state = State {}
  state.publish(Bulletin(flood, at(0), :cancel, :counties(["adams", "boone", "clay"])))
  state.publish(Bulletin(flood, at(1), :cancel, :counties(["dane"])))
  now = at(30 * 24 * 60)
  expect state.forget_old_rulings(now - 1us, 9, keep: 0) == 0
  expect state.forget_old_rulings(now, 2, keep: 0) == 2
  expect state.forget_old_rulings(now, 2, keep: 0) == 1
  expect state.rulings.all().keys() == [("dane", flood)]
}

test "the newest rulings are kept, however old they seem" {
  var state = State {}
  for (county, minute) in [("adams", 3), ("boone", 0), ("clay", 2), ("dane", 1)] {
    state.publish(Bulletin(flood, at(minute), :cancel, :counties([county])))
  }

  next_year = at(365 * 24 * 60)
  expect state.forget_old_rulings(next_year, 9, keep: 4) == 0
  expect state.forget_old_rulings(next_year, 9, keep: 2) == 2
  expect state.rulings.all().keys() == [("adams", flood), ("clay", flood)]
}

test "a star is forgotten after 30 days, unless it's among the newest, and that revives nothing" {
  var state = State {}
  state.publish(Bulletin(flood, at(0), :in_force(at(60)), :counties(["adams"])))
  state.publish(Bulletin(flood, at(2), :cancel, :everywhere))
  state.publish(Bulletin(worse, at(1), :cancel, :everywhere))
  now = at(30 * 24 * 60 + 1)
  expect state.forget_old_stars(now - 1us, 9, keep: 0) == 0
  expect state.forget_old_stars(now + 1h, 9, keep: 2) == 0
  expect state.forget_old_stars(now + 1h, 9, keep: 1) == 1
  expect state.stars.all().keys() == [flood]

  expect state.forget_old_stars(now + 1h, 9, keep: 0) == 1
  expect state.verdict("adams", flood) == :canceled and state.verdict("boone", flood) is none
}

// No command makes these edits.
test "the store refuses to go back to an older ruling, or to forget a recent one" {
  var before = State {}
  before.publish(Bulletin(flood, at(20), :cancel, :counties(["adams"])))
  var after = copy before, tx = saved_state.fake_tx("", at(30))
  if each(true, false) {
    after.rulings.put(("adams", flood), Ruling { issued: at(10), verdict: :until(at(60)) })
  } else {
    after.rulings.remove(("adams", flood))
  }

  saved_state.run_rules(before, after, edit tx)
  expect tx.broken_rule is not none
}

test "the store refuses to go back to an older star, or to forget a recent one" {
  var before = State {}
  before.publish(Bulletin(flood, at(20), :cancel, :everywhere))
  var after = copy before, tx = saved_state.fake_tx("", at(30))
  if each(true, false) { after.stars.put(flood, at(10)) } else { after.stars.remove(flood) }

  saved_state.run_rules(before, after, edit tx)
  expect tx.broken_rule is not none
}
