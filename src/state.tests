// Rounds and crew reports. The folder state/ has the tests of withdrawals and of older states.
import json
import ./region { Observation, Source }
import ./samples { answer, at, missed, on, out, report }

// ## Helpers, which those tests use too

// Closes a round, and returns its notice in brief, with ? after whatever is unconfirmed.
pub fn round(edit state: State, seconds: Int, answers: [Answer]) -> Text {
  issued = state.close_round(answers, at(seconds), 5m)
  entries = issued.regions.map(entry => "{entry.name} {entry.status.name}{mark(entry.confirmed)}")
  "{issued.status.name}{mark(issued.confirmed)}: {entries.join(", ")}"
}

fn mark(confirmed: Bool) -> Str {
  if confirmed { "" } else { "?" }
}

pub fn round_with(edit state: State, seconds: Int, reports: [Report], answers: [Answer]) -> Text {
  state.take_in(reports, Set.of(answers.map(given => given.region)), at(seconds), 5m)
  round(edit state, seconds, answers)
}

// The entry of the region a in brief, in a round that its feed misses.
pub fn last_known(edit state: State, seconds: Int) -> Text {
  entry = state.close_round([missed("a")], at(seconds), 5m).regions[0]
  (some(as_of), some(source)) = (entry.as_of, entry.source) else return entry.status.name
  "{entry.status.name} at {(as_of - at(0)).seconds()} by {source.name}"
}

// Leaves the state as a release without `withdraw` would have.
pub fn forget_journals(edit state: State) { state.journals.clear() }

// ## Rounds

test "each region goes by its own reports, and the headline by the worst" {
  var state = State.new()
  expect round(edit state, 0, [answer("a", on(0)), answer("b", on(0))])
    == "unknown?: a unknown?, b unknown?"
  expect round(edit state, 30, [answer("a", on(30)), missed("b")])
    == "unknown?: a in_service, b unknown?"
  expect round(edit state, 60, [answer("a", on(60)), answer("b", out(60))])
    == "outage: a in_service, b outage"
  expect round(edit state, 90, [answer("a", on(60)), answer("b", on(90))])
    == "outage?: a in_service, b outage?"
  expect round(edit state, 120, [answer("a", on(60)), answer("b", on(120))])
    == "in_service: a in_service, b in_service"
}

test "a missing or stale answer leaves the last known status, unconfirmed" {
  var state = State.new()
  _ = round(edit state, 0, [answer("a", on(0)), answer("b", out(0))])
  _ = round(edit state, 30, [answer("a", on(30)), answer("b", out(30))])
  expect round(edit state, 60, [missed("a"), missed("b")]) == "outage?: a in_service?, b outage?"
  expect round(edit state, 331, [answer("a", on(30)), answer("b", out(30))])
    == "outage?: a in_service?, b outage?"
}

test "a region that's left out for a while still has its outage" {
  var state = State.new()
  _ = round(edit state, 0, [answer("a", out(0))])
  _ = round(edit state, 30, [missed("b")])
  expect round(edit state, 60, [missed("a")]) == "outage?: a outage?"
}

test "as_of is the time of the observation behind the status" {
  rounds: [(Answer, Moment?)] = [
    (answer("a", on(0)), none),
    (answer("a", out(20)), at(20)),
    (answer("a", on(50)), at(20)),  // One healthy observation leaves the outage, and its time.
    (missed("a"), at(20)),
    (answer("a", out(10)), at(20)),
    (answer("a", on(140)), at(140)),
    (answer("a", on(130)), at(140)),
    (missed("a"), at(140)),
    (answer("a", out(99_999)), at(240 + 3600)),
  ]
  var state = State.new()
  for index, (given, expected) in rounds {
    expect state.close_round([given], at(index * 30), 5m).regions[0].as_of == expected
  }
}

test "sequence numbers follow the clock, but never go back with it" {
  var state = State.new()
  expect state.close_round([missed("a")], at(60), 5m).sequence == 1_800_000_060_000
  expect state.close_round([missed("a")], at(0), 5m).sequence == 1_800_000_060_001
}

test "a notice as JSON" {
  var state = State.new()
  _ = round(edit state, 0, [answer("b", on(0))])
  issued = state.close_round([answer("a", out(10)), answer("b", on(20)), missed("c")], at(30), 5m)
  expect json.encode(issued)
    == [
      `{"sequence":1800000030000,"issued_at":"2027-01-15T08:00:30.000Z",`,
      `"status":"outage","confirmed":false,"regions":[`,
      `{"name":"a","status":"outage","confirmed":true,"as_of":"2027-01-15T08:00:10.000Z",`,
      `"source":"feed"},`,
      `{"name":"b","status":"in_service","confirmed":true,"as_of":"2027-01-15T08:00:20.000Z",`,
      `"source":"feed"},`,
      `{"name":"c","status":"unknown","confirmed":false,"as_of":null,"source":null}]}`,
    ].join("")
}

test "trouble from the start of year 0 leaves the notice readable" {
  seen = json.try_decode<Observation>(
    `{"power_out": true, "observed_at": "0000-01-01T00:00:00+01:00"}`
  ) else panic("this is valid RFC 3339")
  var state = State.new()
  issued = state.close_round([answer("a", seen)], at(0), 5m)
  expect json.encode(issued)
    .contains(`"status":"outage","confirmed":false,"as_of":"1970-01-01T00:00:00.000Z"`)
}

// ## Crew reports

test "reports are taken in by their times, and before the feed's answer" {
  // As they were recorded, the `out` would come last, and start the count over.
  reports = [report("a", on(20)), report("a", out(10))]
  var state = State.new()
  expect round_with(edit state, 30, reports, [answer("a", on(30))]) == "in_service: a in_service"
}

test "a report is taken in only once" {
  reports = [report("a", on(20))]
  var state = State.new()
  expect round_with(edit state, 30, reports, [answer("a", out(10))]) == "outage: a outage"

  // The trouble was heard after the report, so the count has started over without it.
  expect round_with(edit state, 60, reports, [answer("a", on(60))]) == "outage?: a outage?"
}

test "a report for a region that isn't listed keeps waiting, while later ones are taken in" {
  reports = [report("b", out(0)), report("a", out(10))]
  var state = State.new()
  expect round_with(edit state, 30, reports, [missed("a")]) == "outage?: a outage?"
  expect not state.has_taken(reports[0]) and state.evidence("b") == Evidence.new()
  expect round_with(edit state, 60, reports, [missed("b")]) == "outage?: b outage?"
}

test "as_of and source take account of crews, and confirmed speaks of the feed alone" {
  rounds: [(Observation?, Answer, Str, Bool, Int, Source)] = [
    (out(0), missed("a"), "outage", false, 0, :crew),
    (none, answer("a", on(30)), "outage", false, 0, :crew),
    (none, answer("a", out(-10)), "outage", true, 0, :crew),
    (none, answer("a", out(0)), "outage", true, 0, :feed),
    (out(100), missed("a"), "outage", false, 100, :crew),
    (none, answer("a", out(110)), "outage", true, 110, :feed),
    (on(170), missed("a"), "outage", false, 110, :feed),
    (on(200), answer("a", out(110)), "in_service", false, 200, :crew),
    (none, answer("a", on(190)), "in_service", true, 200, :crew),
    (none, answer("a", on(200)), "in_service", true, 200, :feed),
  ]
  var state = State.new()
  for index, (told, given, status, confirmed, as_of, source) in rounds {
    if told is some(seen) {
      state.take_in([report("a", seen)], Set.of(["a"]), at(index * 30), 5m)
    }

    entry = state.close_round([given], at(index * 30), 5m).regions[0]
    expect entry.status.name == status and entry.confirmed == confirmed
    expect entry.as_of == at(as_of) and entry.source == source
  }
}

test "older good service doesn't let old trouble take a region out of service" {
  (confirmer, latecomer) = each((Source.feed, Source.feed), (:crew, :feed), (:crew, :crew))
  (trouble_at, expected) =
    each((50, "in_service at 105 by {confirmer.name}"), (100, "outage at 100 by {latecomer.name}"))
  rounds = [
    (confirmer, on(100)),
    (confirmer, on(105)),
    (latecomer, on(40)),
    (latecomer, out(trouble_at)),
  ]
  var state = State.new()
  for (source, seen) in rounds {
    _ = match source {
      :feed => round(edit state, 150, [answer("a", seen)])
      :crew => round_with(edit state, 150, [report("a", seen)], [missed("a")])
    }
  }

  expect last_known(edit state, 150) == expected
}
