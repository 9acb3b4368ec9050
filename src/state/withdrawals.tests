// What a withdrawal leaves, case by case.
import ../notice { Answer }
import ../samples { answer, at, missed, on, out, report }
import ../state { State, last_known, round, round_with }

test "a withdrawal gives a dead feed's last known status back, unless that's stale good service" {
  (now, if_restored) = each((310, "in_service at 20 by feed"), (311, "unknown"), (9000, "unknown"))
  cases: [(List<Answer>, Str)] = [
    ([], "unknown"),
    ([answer("a", on(10))], "unknown"),
    ([answer("a", out(0)), answer("a", on(10))], "outage at 0 by feed"),
    ([answer("a", out(0)), answer("a", on(10)), answer("a", on(20))], if_restored),
    ([answer("a", on(10)), answer("a", on(20)), answer("a", out(0))], if_restored),
    ([answer("a", out(40))], "outage at 40 by feed"),
  ]
  mistake = report("a", out(each(-9000, 40)))
  for (answers, expected) in cases {
    var state = State.new()
    for given in answers { _ = round(edit state, 40, [given]) }
    expect round_with(edit state, 60, [mistake], [missed("a")]) == "outage?: a outage?"
    state.withdraw(Set.of([mistake]), at(now), 5m)
    expect last_known(edit state, now) == expected
  }
}

// Feed trouble at 0 and good service at 10 and 20, and then a mistaken report that's withdrawn at
// `seconds`. The feed says `during` in the hold.
fn after_mistake(seconds: Int, during: Answer = missed("a")) -> State {
  mistake = report("a", out(40))
  var state = State.new()
  for given in [answer("a", out(0)), answer("a", on(10)), answer("a", on(20))] {
    _ = round(edit state, 30, [given])
  }

  _ = round_with(edit state, 60, [mistake], [during])
  state.withdraw(Set.of([mistake]), at(seconds), 5m)
  state
}

test "trouble is over only if the region has been in service since it was first heard" {
  (trouble_at, expected) = each((-5, "unknown"), (0, "unknown"), (5, "outage at 5 by feed"))
  var during = after_mistake(9000, answer("a", out(trouble_at))), afterward = after_mistake(9000)
  _ = round(edit afterward, 9000, [answer("a", out(trouble_at))])
  expect last_known(edit during, 9000) == expected and last_known(edit afterward, 9000) == expected
}

test "the answer in a withdrawal's own round counts, and stale good service doesn't" {
  (now, expected) = each((320, "in_service: a in_service"), (321, "unknown?: a unknown?"))
  var state = after_mistake(now)
  expect round(edit state, now, [answer("a", on(now))]) == expected
  expect round(edit state, now + 30, [answer("a", on(now + 30))]) == "in_service: a in_service"
}

test "confirmations that one withdrawal found stale outweigh no trouble after the next" {
  var state = after_mistake(9000)
  for given in [answer("a", on(8990)), answer("a", out(5)), answer("a", on(9000))] {
    _ = round(edit state, 9000, [given])
  }

  _ = round_with(edit state, 9030, [report("a", out(9030))], [missed("a")])
  state.withdraw(Set.of([report("a", out(9030))]), at(9060), 5m)
  expect last_known(edit state, 9060) == "outage at 5 by feed"
}

test "good service that no notice showed doesn't end the trouble before it" {
  (first, second) = (report("a", out(5)), report("a", out(6)))
  var state = State.new()
  _ = round_with(edit state, 30, [first], [answer("a", out(0))])
  for observed in [10, 20] { _ = round(edit state, 60, [answer("a", on(observed))]) }

  // The desk corrects the report's time.
  state.withdraw(Set.of([first]), at(90), 5m)
  _ = round_with(edit state, 90, [second], [missed("a")])
  state.withdraw(Set.of([first, second]), at(9000), 5m)
  expect last_known(edit state, 9000) == "outage at 0 by feed"
}

test "a region that's in service stays so, even if it wouldn't be without the report" {
  // Without the report, trouble at 20 is new, and starts the count over.
  (trouble_at, now) = (each(0, 20), each(120, 9000))
  mistake = report("a", out(25))
  var state = State.new()
  _ = round(edit state, 0, [answer("a", out(0))])
  _ = round_with(edit state, 30, [mistake, report("a", on(30))], [answer("a", out(trouble_at))])
  expect round(edit state, 60, [answer("a", on(40))]) == "in_service: a in_service"
  state.withdraw(Set.of([mistake]), at(now), 5m)
  expect last_known(edit state, now) == "in_service at 40 by feed"
}

test "trouble that started the count over during a hold still does once that's withdrawn" {
  mistake = report("a", out(125))
  var state = State.new()
  for given in [answer("a", out(50)), answer("a", on(105))] { _ = round(edit state, 150, [given]) }
  _ = round_with(edit state, 150, [mistake], [missed("a")])
  for given in [
    answer("a", out(50)),
    answer("a", out(60)),
    answer("a", on(110)),
    answer("a", out(70)),
  ] {
    _ = round(edit state, 150, [given])
  }

  state.withdraw(Set.of([mistake]), at(150), 5m)
  expect last_known(edit state, 150) == "outage at 70 by feed"
}

test "old good service doesn't clear the feed's trouble that a withdrawn report had outdated" {
  is_heard_first = each(true, false)
  mistake = report("a", out(50))
  var state = State.new()
  _ = round(edit state, 30, [if is_heard_first { answer("a", out(30)) } else { missed("a") }])
  _ = round_with(
    edit state,
    60,
    [mistake],
    [if is_heard_first { missed("a") } else { answer("a", out(30)) }],
  )
  state.withdraw(Set.of([mistake]), at(90), 5m)
  for observed in [10, 20, 30, 40] {
    expect round(edit state, 90, [answer("a", on(observed))]) == "outage?: a outage?"
  }

  expect round(edit state, 90, [answer("a", on(45))]) == "in_service: a in_service"
}

test "good service from during a hold counts once that's withdrawn, but not if it was lifted" {
  (first, lift, second) = (report("a", out(0)), report("a", on(70)), report("a", out(80)))
  var state = State.new()
  _ = round_with(edit state, 30, [first], [answer("a", on(30))])
  _ = round(edit state, 60, [answer("a", on(60))])
  _ = round_with(edit state, 90, [lift, second], [missed("a")])
  state.withdraw(Set.of([second]), at(120), 5m)
  expect last_known(edit state, 120) == "outage at 0 by crew"
  state.withdraw(Set.of([first, second]), at(150), 5m)
  expect last_known(edit state, 150) == "in_service at 70 by crew"
}

test "the hold passes to an out that remains, and no other region changes" {
  remaining_at = each(0, 10, 20)
  mistake = report("a", out(10))
  reports = [mistake, report("a", out(remaining_at), "Unit 9"), report("b", out(10))]
  var state = State.new()
  _ = round_with(edit state, 30, reports, [answer("a", on(30)), answer("b", on(30))])
  state.withdraw(Set.of([mistake]), at(60), 5m)
  for now in [60, 90] {
    expect round(edit state, now, [answer("a", on(now)), answer("b", on(now))])
      == "outage?: a outage?, b outage?"
  }

  expect last_known(edit state, 120) == "outage at {remaining_at} by crew"
}

test "good service that was stale when it was heard doesn't count after a withdrawal" {
  mistake = report("a", out(5))
  var state = State.new()
  _ = round_with(edit state, 5, [mistake], [answer("a", out(0))])
  for observed in [10, 20] {
    _ = state.close_round([answer("a", on(observed))], at(100), 1m)
  }

  state.withdraw(Set.of([mistake]), at(120), 5m)
  expect last_known(edit state, 120) == "outage at 0 by feed"
}
