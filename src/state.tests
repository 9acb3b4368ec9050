import codec
import json
import ./region { Observation, Source }

fn at(seconds: Int) -> Moment { Moment.from_seconds(1_800_000_000 + seconds) }

fn out(region: Str, observed: Int) -> Answer {
  Answer { region, seen: Observation { power_out: true, observed_at: at(observed) } }
}

fn on(region: Str, observed: Int) -> Answer {
  Answer { region, seen: Observation { power_out: false, observed_at: at(observed) } }
}

fn missed(region: Str) -> Answer { Answer { region, seen: none } }

// Returns the round's notice in brief, with ? after whatever is unconfirmed.
fn State.round(edit self, seconds: Int, answers: [Answer]) -> Text {
  issued = @close_round(answers, at(seconds), 5m)
  entries = issued.regions.map(entry => "{entry.name} {entry.status.name}{mark(entry.confirmed)}")
  "{issued.status.name}{mark(issued.confirmed)}: {entries.join(", ")}"
}

fn mark(confirmed: Bool) -> Str {
  if confirmed { "" } else { "?" }
}

test "each region goes by its own reports, and the headline by the worst" {
  var state = State.new()
  expect state.round(0, [on("a", 0), on("b", 0)]) == "unknown?: a unknown?, b unknown?"
  expect state.round(30, [on("a", 30), missed("b")]) == "unknown?: a in_service, b unknown?"
  expect state.round(60, [on("a", 60), out("b", 60)]) == "outage: a in_service, b outage"
  expect state.round(90, [on("a", 60), on("b", 90)]) == "outage?: a in_service, b outage?"
  expect state.round(120, [on("a", 60), on("b", 120)]) == "in_service: a in_service, b in_service"
}

test "a missing or stale answer leaves the last known status, unconfirmed" {
  var state = State.new()
  _ = state.round(0, [on("a", 0), out("b", 0)])
  _ = state.round(30, [on("a", 30), out("b", 30)])
  expect state.round(60, [missed("a"), missed("b")]) == "outage?: a in_service?, b outage?"
  expect state.round(331, [on("a", 30), out("b", 30)]) == "outage?: a in_service?, b outage?"
}

test "a region that's left out for a while still has its outage" {
  var state = State.new()
  _ = state.round(0, [out("a", 0)])
  _ = state.round(30, [missed("b")])
  expect state.round(60, [missed("a")]) == "outage?: a outage?"
}

test "as_of is the time of the observation behind the status" {
  rounds: [(Answer, Moment?)] = [
    (on("a", 0), none),
    (out("a", 20), at(20)),
    (on("a", 50), at(20)),  // One healthy observation leaves the outage, and its time.
    (missed("a"), at(20)),
    (out("a", 10), at(20)),
    (on("a", 140), at(140)),
    (on("a", 130), at(140)),
    (missed("a"), at(140)),
    (out("a", 99_999), at(240 + 3600)),
  ]
  var state = State.new()
  for round, (answer, expected) in rounds {
    expect state.close_round([answer], at(round * 30), 5m).regions[0].as_of == expected
  }
}

test "sequence numbers follow the clock, but never go back with it" {
  var state = State.new()
  expect state.close_round([missed("a")], at(60), 5m).sequence == 1_800_000_060_000
  expect state.close_round([missed("a")], at(0), 5m).sequence == 1_800_000_060_001
}

test "a notice as JSON" {
  var state = State.new()
  _ = state.round(0, [on("b", 0)])
  issued = state.close_round([out("a", 10), on("b", 20), missed("c")], at(30), 5m)
  expect json.encode(issued)
    == [
      `{"sequence":1800000030000,"issued_at":"2027-01-15T08:00:30.000Z",`,
      `"status":"outage","confirmed":false,"regions":[`,
      `{"name":"a","status":"outage","confirmed":true,"as_of":"2027-01-15T08:00:10.000Z",`,
      `"source":"feed"},`,
      `{"name":"b","status":"in_service","confirmed":true,"as_of":"2027-01-15T08:00:20.000Z",`,
      `"source":"feed"},`,
      `{"name":"c","status":"unknown","confirmed":false,"as_of":null,"source":null}]}`,
    ].join("")
}

test "trouble from the start of year 0 leaves the notice readable" {
  seen = json.try_decode<Observation>(
    `{"power_out": true, "observed_at": "0000-01-01T00:00:00+01:00"}`
  ) else panic("this is valid RFC 3339")
  var state = State.new()
  issued = state.close_round([Answer { region: "a", seen }], at(0), 5m)
  expect json.encode(issued)
    .contains(`"status":"outage","confirmed":false,"as_of":"1970-01-01T00:00:00.000Z"`)
}

// The release before crew reports saved this, with a out at 0 and on at 30, and b on at 0 and 30.
const older_state = "8277012ef3644161835c7996a5a8bb1e8043622a1765061e00809828176506e04162835c7996a5"
  + "a8bb1e8043622a176506e01e008098281765061d30c55c18a301"

test "a state from before crew reports still opens, with the feed as its source" {
  saved = codec.from_hex(older_state) else panic("this is hex")
  var state = bytes.try_decode<State>(saved) else panic("an older state can be read")
  issued = state.close_round([missed("a"), missed("b")], at(60), 5m)
  expect issued.regions == [
    Entry { name: "a", status: :outage, confirmed: false, as_of: at(0), source: :feed },
    Entry { name: "b", status: :in_service, confirmed: false, as_of: at(30), source: :feed },
  ]
  expect state.round(90, [on("a", 90)]) == "in_service: a in_service"
}

// ## Crew reports

fn crew(answer: Answer, by: Str = "Unit 7") -> Report {
  Report { region: answer.region, seen: answer.seen else panic("a report has an observation"), by }
}

fn State.round_with(edit self, seconds: Int, reports: [Report], answers: [Answer]) -> Text {
  @take_in(reports, Set.of(answers.map(answer => answer.region)), at(seconds), 5m)
  @round(seconds, answers)
}

test "reports are taken in by their times, and before the feed's answer" {
  // As they were recorded, the `out` would come last, and start the count over.
  reports = [crew(on("a", 20)), crew(out("a", 10))]
  var state = State.new()
  expect state.round_with(30, reports, [on("a", 30)]) == "in_service: a in_service"
}

test "a report is taken in only once" {
  reports = [crew(on("a", 20))]
  var state = State.new()
  expect state.round_with(30, reports, [out("a", 10)]) == "outage: a outage"

  // The trouble was heard after the report, so the count has started over without it.
  expect state.round_with(60, reports, [on("a", 60)]) == "outage?: a outage?"
}

test "a report for a region that isn't listed keeps waiting, while later ones are taken in" {
  reports = [crew(out("b", 0)), crew(out("a", 10))]
  var state = State.new()
  expect state.round_with(30, reports, [missed("a")]) == "outage?: a outage?"
  expect not state.has_taken(reports[0]) and state.evidence("b") == Evidence.new()
  expect state.round_with(60, reports, [missed("b")]) == "outage?: b outage?"
}

test "as_of and source take account of crews, and confirmed speaks of the feed alone" {
  rounds: [(Answer?, Answer, Str, Bool, Int, Source)] = [
    (out("a", 0), missed("a"), "outage", false, 0, :crew),
    (none, on("a", 30), "outage", false, 0, :crew),
    (none, out("a", -10), "outage", true, 0, :crew),
    (none, out("a", 0), "outage", true, 0, :feed),
    (out("a", 100), missed("a"), "outage", false, 100, :crew),
    (none, out("a", 110), "outage", true, 110, :feed),
    (on("a", 170), missed("a"), "outage", false, 110, :feed),
    (on("a", 200), out("a", 110), "in_service", false, 200, :crew),
    (none, on("a", 190), "in_service", true, 200, :crew),
    (none, on("a", 200), "in_service", true, 200, :feed),
  ]
  var state = State.new()
  for round, (told, answer, status, confirmed, as_of, source) in rounds {
    if told is some(report) {
      state.take_in([crew(report)], Set.of(["a"]), at(round * 30), 5m)
    }

    entry = state.close_round([answer], at(round * 30), 5m).regions[0]
    expect entry.status.name == status and entry.confirmed == confirmed
    expect entry.as_of == at(as_of) and entry.source == source
  }
}

// The region's entry in brief, in a round that its feed misses.
fn State.last_known(edit self, seconds: Int) -> Text {
  entry = @close_round([missed("a")], at(seconds), 5m).regions[0]
  (some(as_of), some(source)) = (entry.as_of, entry.source) else return entry.status.name
  "{entry.status.name} at {(as_of - at(0)).seconds()} by {source.name}"
}

test "older good service doesn't let old trouble take a region out of service" {
  (confirmer, latecomer) = each((Source.feed, Source.feed), (:crew, :feed), (:crew, :crew))
  (trouble_at, expected) =
    each((50, "in_service at 105 by {confirmer.name}"), (100, "outage at 100 by {latecomer.name}"))
  rounds = [
    (confirmer, on("a", 100)),
    (confirmer, on("a", 105)),
    (latecomer, on("a", 40)),
    (latecomer, out("a", trouble_at)),
  ]
  var state = State.new()
  for (source, answer) in rounds {
    _ = match source {
      :feed => state.round(150, [answer])
      :crew => state.round_with(150, [crew(answer)], [missed("a")])
    }
  }

  expect state.last_known(150) == expected
}

// ## Withdrawals

test "a withdrawal gives a region with a dead feed its last known status back" {
  cases: [(List<Answer>, Str)] = [
    ([], "unknown"),
    ([on("a", 10)], "unknown"),
    ([out("a", 0), on("a", 10)], "outage at 0 by feed"),
    ([out("a", 0), on("a", 10), on("a", 20)], "in_service at 20 by feed"),
    ([out("a", 40)], "outage at 40 by feed"),
  ]
  mistake = crew(out("a", each(-9000, 40)))
  for (answers, expected) in cases {
    var state = State.new()
    for answer in answers { _ = state.round(40, [answer]) }
    expect state.round_with(60, [mistake], [missed("a")]) == "outage?: a outage?"
    state.withdraw(Set.of([mistake]))
    expect state.last_known(9000) == expected
  }
}

test "old good service doesn't clear the feed's trouble that a withdrawn report had outdated" {
  is_heard_first = each(true, false)
  mistake = crew(out("a", 50))
  var state = State.new()
  _ = state.round(30, [if is_heard_first { out("a", 30) } else { missed("a") }])
  _ = state.round_with(60, [mistake], [if is_heard_first { missed("a") } else { out("a", 30) }])
  state.withdraw(Set.of([mistake]))
  for observed in [10, 20, 30, 40] {
    expect state.round(90, [on("a", observed)]) == "outage?: a outage?"
  }

  expect state.round(90, [on("a", 45)]) == "in_service: a in_service"
}

test "good service from during a hold counts once that's withdrawn, but not if it was lifted" {
  (first, lift, second) = (crew(out("a", 0)), crew(on("a", 70)), crew(out("a", 80)))
  var state = State.new()
  _ = state.round_with(30, [first], [on("a", 30)])
  _ = state.round(60, [on("a", 60)])
  _ = state.round_with(90, [lift, second], [missed("a")])
  state.withdraw(Set.of([second]))
  expect state.last_known(120) == "outage at 0 by crew"
  state.withdraw(Set.of([first, second]))
  expect state.last_known(150) == "in_service at 70 by crew"
}

test "the hold passes to an out that remains, and no other region changes" {
  remaining_at = each(0, 10, 20)
  mistake = crew(out("a", 10))
  reports = [mistake, crew(out("a", remaining_at), "Unit 9"), crew(out("b", 10))]
  var state = State.new()
  _ = state.round_with(30, reports, [on("a", 30), on("b", 30)])
  state.withdraw(Set.of([mistake]))
  for now in [60, 90] {
    expect state.round(now, [on("a", now), on("b", now)]) == "outage?: a outage?, b outage?"
  }

  expect state.last_known(120) == "outage at {remaining_at} by crew"
}

test "good service that was stale when it was heard doesn't count after a withdrawal" {
  mistake = crew(out("a", 5))
  var state = State.new()
  _ = state.round_with(5, [mistake], [out("a", 0)])
  for observed in [10, 20] { _ = state.close_round([on("a", observed)], at(100), 1m) }
  state.withdraw(Set.of([mistake]))
  expect state.last_known(120) == "outage at 0 by feed"
}

// The release before withdrawals saved this, with a out at 30 by its feed, and at 50 by Unit 7.
const held_state = "837701044f2ef362416186bf0d216b5c79f69b96a5a8bb82e73360961e8070932b17650601c010"
  + "cde0c031e01e8070932b176506e061832f96bf9867fd82e73360961e8070932b1765060146556e697420374161"
  + "1d603a5d18a301"

fn older_held_state() -> State {
  saved = codec.from_hex(held_state) else panic("this is hex")
  bytes.try_decode<State>(saved) else panic("an older state can be read")
}

test "an older state's report can be withdrawn, and old good service still restores nothing" {
  var state = older_held_state()
  expect state.last_known(90) == "outage at 50 by crew"
  state.withdraw(Set.of([crew(out("a", 50))]))
  for observed in [10, 20, 50, 60] {
    expect state.round(120, [on("a", observed)]) == "unknown?: a unknown?"
  }

  expect state.round(120, [on("a", 70)]) == "in_service: a in_service"
}

test "in an older state, the feed's trouble counts once it's heard again" {
  is_heard_during_hold = each(true, false)
  var state = older_held_state()
  if is_heard_during_hold { _ = state.round(90, [out("a", 30)]) }
  state.withdraw(Set.of([crew(out("a", 50))]))
  if not is_heard_during_hold { _ = state.round(90, [out("a", 30)]) }
  expect state.last_known(120) == "outage at 30 by feed"
}

test "withdrawing a new report leaves an older state's hold, and the other way round" {
  (withdrawn_at, remaining_at) = each((80, 50), (50, 80))
  var state = older_held_state()
  _ = state.round_with(90, [crew(out("a", 80))], [on("a", 90)])
  state.withdraw(Set.of([crew(out("a", withdrawn_at))]))
  _ = state.round(120, [on("a", 120)])
  expect state.last_known(150) == "outage at {remaining_at} by crew"
}

test "in an older state, a withdrawal leaves what the feed and the other reports are known to show" {
  cases: [(List<Answer>, Answer, Str, Bool)] = [
    ([], out("a", 30), "outage at 30 by feed", false),
    ([out("a", 30)], missed("a"), "outage at 30 by crew", true),
    ([out("a", 10), on("a", 10)], missed("a"), "outage at 10 by crew", true),
    ([out("a", 10), on("a", 20)], missed("a"), "outage at 10 by crew", false),
    ([on("a", 40)], on("a", 50), "in_service at 50 by feed", false),
  ]
  mistake = crew(out("a", 30), "Unit 9")
  for (others, answer, expected, is_held) in cases {
    var state = State.new()
    _ = state.round_with(60, others.map(other => crew(other)) + [mistake], [answer])
    state.journals.clear()
    state.withdraw(Set.of([mistake]))
    expect state.last_known(90) == expected and state.evidence("a").is_held() == is_held
  }
}
