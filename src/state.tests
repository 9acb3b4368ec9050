import codec
import json
import random
import ./region { Observation, Source, Status }

fn at(seconds: Int) -> Moment { Moment.from_seconds(1_800_000_000 + seconds) }

fn out(region: Str, observed: Int) -> Answer {
  Answer { region, seen: Observation { power_out: true, observed_at: at(observed) } }
}

fn on(region: Str, observed: Int) -> Answer {
  Answer { region, seen: Observation { power_out: false, observed_at: at(observed) } }
}

fn missed(region: Str) -> Answer { Answer { region, seen: none } }

// Returns the round's notice in brief, with ? after whatever is unconfirmed.
fn State.round(edit self, seconds: Int, answers: [Answer]) -> Text {
  issued = @close_round(answers, at(seconds), 5m)
  entries = issued.regions.map(entry => "{entry.name} {entry.status.name}{mark(entry.confirmed)}")
  "{issued.status.name}{mark(issued.confirmed)}: {entries.join(", ")}"
}

fn mark(confirmed: Bool) -> Str {
  if confirmed { "" } else { "?" }
}

test "each region goes by its own reports, and the headline by the worst" {
  var state = State.new()
  expect state.round(0, [on("a", 0), on("b", 0)]) == "unknown?: a unknown?, b unknown?"
  expect state.round(30, [on("a", 30), missed("b")]) == "unknown?: a in_service, b unknown?"
  expect state.round(60, [on("a", 60), out("b", 60)]) == "outage: a in_service, b outage"
  expect state.round(90, [on("a", 60), on("b", 90)]) == "outage?: a in_service, b outage?"
  expect state.round(120, [on("a", 60), on("b", 120)]) == "in_service: a in_service, b in_service"
}

test "a missing or stale answer leaves the last known status, unconfirmed" {
  var state = State.new()
  _ = state.round(0, [on("a", 0), out("b", 0)])
  _ = state.round(30, [on("a", 30), out("b", 30)])
  expect state.round(60, [missed("a"), missed("b")]) == "outage?: a in_service?, b outage?"
  expect state.round(331, [on("a", 30), out("b", 30)]) == "outage?: a in_service?, b outage?"
}

test "a region that's left out for a while still has its outage" {
  var state = State.new()
  _ = state.round(0, [out("a", 0)])
  _ = state.round(30, [missed("b")])
  expect state.round(60, [missed("a")]) == "outage?: a outage?"
}

test "as_of is the time of the observation behind the status" {
  rounds: [(Answer, Moment?)] = [
    (on("a", 0), none),
    (out("a", 20), at(20)),
    (on("a", 50), at(20)),  // One healthy observation leaves the outage, and its time.
    (missed("a"), at(20)),
    (out("a", 10), at(20)),
    (on("a", 140), at(140)),
    (on("a", 130), at(140)),
    (missed("a"), at(140)),
    (out("a", 99_999), at(240 + 3600)),
  ]
  var state = State.new()
  for round, (answer, expected) in rounds {
    expect state.close_round([answer], at(round * 30), 5m).regions[0].as_of == expected
  }
}

test "sequence numbers follow the clock, but never go back with it" {
  var state = State.new()
  expect state.close_round([missed("a")], at(60), 5m).sequence == 1_800_000_060_000
  expect state.close_round([missed("a")], at(0), 5m).sequence == 1_800_000_060_001
}

test "a notice as JSON" {
  var state = State.new()
  _ = state.round(0, [on("b", 0)])
  issued = state.close_round([out("a", 10), on("b", 20), missed("c")], at(30), 5m)
  expect json.encode(issued)
    == [
      `{"sequence":1800000030000,"issued_at":"2027-01-15T08:00:30.000Z",`,
      `"status":"outage","confirmed":false,"regions":[`,
      `{"name":"a","status":"outage","confirmed":true,"as_of":"2027-01-15T08:00:10.000Z",`,
      `"source":"feed"},`,
      `{"name":"b","status":"in_service","confirmed":true,"as_of":"2027-01-15T08:00:20.000Z",`,
      `"source":"feed"},`,
      `{"name":"c","status":"unknown","confirmed":false,"as_of":null,"source":null}]}`,
    ].join("")
}

test "trouble from the start of year 0 leaves the notice readable" {
  seen = json.try_decode<Observation>(
    `{"power_out": true, "observed_at": "0000-01-01T00:00:00+01:00"}`
  ) else panic("this is valid RFC 3339")
  var state = State.new()
  issued = state.close_round([Answer { region: "a", seen }], at(0), 5m)
  expect json.encode(issued)
    .contains(`"status":"outage","confirmed":false,"as_of":"1970-01-01T00:00:00.000Z"`)
}

// The release before crew reports saved this, with a out at 0 and on at 30, and b on at 0 and 30.
const older_state = "8277012ef3644161835c7996a5a8bb1e8043622a1765061e00809828176506e04162835c7996a5"
  + "a8bb1e8043622a176506e01e008098281765061d30c55c18a301"

test "a state from before crew reports still opens, with the feed as its source" {
  saved = codec.from_hex(older_state) else panic("this is hex")
  var state = bytes.try_decode<State>(saved) else panic("an older state can be read")
  issued = state.close_round([missed("a"), missed("b")], at(60), 5m)
  expect issued.regions == [
    Entry { name: "a", status: :outage, confirmed: false, as_of: at(0), source: :feed },
    Entry { name: "b", status: :in_service, confirmed: false, as_of: at(30), source: :feed },
  ]
  expect state.round(90, [on("a", 90)]) == "in_service: a in_service"
}

// ## Crew reports

fn crew(answer: Answer, by: Str = "Unit 7") -> Report {
  Report { region: answer.region, seen: answer.seen else panic("a report has an observation"), by }
}

fn State.round_with(edit self, seconds: Int, reports: [Report], answers: [Answer]) -> Text {
  @take_in(reports, Set.of(answers.map(answer => answer.region)), at(seconds), 5m)
  @round(seconds, answers)
}

test "reports are taken in by their times, and before the feed's answer" {
  // As they were recorded, the `out` would come last, and start the count over.
  reports = [crew(on("a", 20)), crew(out("a", 10))]
  var state = State.new()
  expect state.round_with(30, reports, [on("a", 30)]) == "in_service: a in_service"
}

test "a report is taken in only once" {
  reports = [crew(on("a", 20))]
  var state = State.new()
  expect state.round_with(30, reports, [out("a", 10)]) == "outage: a outage"

  // The trouble was heard after the report, so the count has started over without it.
  expect state.round_with(60, reports, [on("a", 60)]) == "outage?: a outage?"
}

test "a report for a region that isn't listed keeps waiting, while later ones are taken in" {
  reports = [crew(out("b", 0)), crew(out("a", 10))]
  var state = State.new()
  expect state.round_with(30, reports, [missed("a")]) == "outage?: a outage?"
  expect not state.has_taken(reports[0]) and state.evidence("b") == Evidence.new()
  expect state.round_with(60, reports, [missed("b")]) == "outage?: b outage?"
}

test "as_of and source take account of crews, and confirmed speaks of the feed alone" {
  rounds: [(Answer?, Answer, Str, Bool, Int, Source)] = [
    (out("a", 0), missed("a"), "outage", false, 0, :crew),
    (none, on("a", 30), "outage", false, 0, :crew),
    (none, out("a", -10), "outage", true, 0, :crew),
    (none, out("a", 0), "outage", true, 0, :feed),
    (out("a", 100), missed("a"), "outage", false, 100, :crew),
    (none, out("a", 110), "outage", true, 110, :feed),
    (on("a", 170), missed("a"), "outage", false, 110, :feed),
    (on("a", 200), out("a", 110), "in_service", false, 200, :crew),
    (none, on("a", 190), "in_service", true, 200, :crew),
    (none, on("a", 200), "in_service", true, 200, :feed),
  ]
  var state = State.new()
  for round, (told, answer, status, confirmed, as_of, source) in rounds {
    if told is some(report) {
      state.take_in([crew(report)], Set.of(["a"]), at(round * 30), 5m)
    }

    entry = state.close_round([answer], at(round * 30), 5m).regions[0]
    expect entry.status.name == status and entry.confirmed == confirmed
    expect entry.as_of == at(as_of) and entry.source == source
  }
}

// The region's entry in brief, in a round that its feed misses.
fn State.last_known(edit self, seconds: Int) -> Text {
  entry = @close_round([missed("a")], at(seconds), 5m).regions[0]
  (some(as_of), some(source)) = (entry.as_of, entry.source) else return entry.status.name
  "{entry.status.name} at {(as_of - at(0)).seconds()} by {source.name}"
}

test "older good service doesn't let old trouble take a region out of service" {
  (confirmer, latecomer) = each((Source.feed, Source.feed), (:crew, :feed), (:crew, :crew))
  (trouble_at, expected) =
    each((50, "in_service at 105 by {confirmer.name}"), (100, "outage at 100 by {latecomer.name}"))
  rounds = [
    (confirmer, on("a", 100)),
    (confirmer, on("a", 105)),
    (latecomer, on("a", 40)),
    (latecomer, out("a", trouble_at)),
  ]
  var state = State.new()
  for (source, answer) in rounds {
    _ = match source {
      :feed => state.round(150, [answer])
      :crew => state.round_with(150, [crew(answer)], [missed("a")])
    }
  }

  expect state.last_known(150) == expected
}

// ## Withdrawals

test "a withdrawal gives a dead feed's last known status back, unless that's stale good service" {
  (now, if_restored) = each((310, "in_service at 20 by feed"), (311, "unknown"), (9000, "unknown"))
  cases: [(List<Answer>, Str)] = [
    ([], "unknown"),
    ([on("a", 10)], "unknown"),
    ([out("a", 0), on("a", 10)], "outage at 0 by feed"),
    ([out("a", 0), on("a", 10), on("a", 20)], if_restored),
    ([on("a", 10), on("a", 20), out("a", 0)], if_restored),
    ([out("a", 40)], "outage at 40 by feed"),
  ]
  mistake = crew(out("a", each(-9000, 40)))
  for (answers, expected) in cases {
    var state = State.new()
    for answer in answers { _ = state.round(40, [answer]) }
    expect state.round_with(60, [mistake], [missed("a")]) == "outage?: a outage?"
    state.withdraw(Set.of([mistake]), at(now), 5m)
    expect state.last_known(now) == expected
  }
}

// Feed trouble at 0 and good service at 10 and 20, and then a mistaken report that's withdrawn at
// `seconds`. The feed says `during` in the hold.
fn after_mistake(seconds: Int, during: Answer = missed("a")) -> State {
  mistake = crew(out("a", 40))
  var state = State.new()
  for answer in [out("a", 0), on("a", 10), on("a", 20)] { _ = state.round(30, [answer]) }
  _ = state.round_with(60, [mistake], [during])
  state.withdraw(Set.of([mistake]), at(seconds), 5m)
  state
}

test "trouble is over only if the region has been in service since it was first heard" {
  (trouble_at, expected) = each((-5, "unknown"), (0, "unknown"), (5, "outage at 5 by feed"))
  var during = after_mistake(9000, out("a", trouble_at)), afterward = after_mistake(9000)
  _ = afterward.round(9000, [out("a", trouble_at)])
  expect during.last_known(9000) == expected and afterward.last_known(9000) == expected
}

test "the answer in a withdrawal's own round counts, and stale good service doesn't" {
  (now, expected) = each((320, "in_service: a in_service"), (321, "unknown?: a unknown?"))
  var state = after_mistake(now)
  expect state.round(now, [on("a", now)]) == expected
  expect state.round(now + 30, [on("a", now + 30)]) == "in_service: a in_service"
}

test "confirmations that one withdrawal found stale outweigh no trouble after the next" {
  var state = after_mistake(9000)
  for answer in [on("a", 8990), out("a", 5), on("a", 9000)] { _ = state.round(9000, [answer]) }
  _ = state.round_with(9030, [crew(out("a", 9030))], [missed("a")])
  state.withdraw(Set.of([crew(out("a", 9030))]), at(9060), 5m)
  expect state.last_known(9060) == "outage at 5 by feed"
}

test "good service that no notice showed doesn't end the trouble before it" {
  (first, second) = (crew(out("a", 5)), crew(out("a", 6)))
  var state = State.new()
  _ = state.round_with(30, [first], [out("a", 0)])
  for observed in [10, 20] { _ = state.round(60, [on("a", observed)]) }

  // The desk corrects the report's time.
  state.withdraw(Set.of([first]), at(90), 5m)
  _ = state.round_with(90, [second], [missed("a")])
  state.withdraw(Set.of([first, second]), at(9000), 5m)
  expect state.last_known(9000) == "outage at 0 by feed"
}

test "a region that's in service stays so, even if it wouldn't be without the report" {
  // Without the report, trouble at 20 is new, and starts the count over.
  (trouble_at, now) = (each(0, 20), each(120, 9000))
  mistake = crew(out("a", 25))
  var state = State.new()
  _ = state.round(0, [out("a", 0)])
  _ = state.round_with(30, [mistake, crew(on("a", 30))], [out("a", trouble_at)])
  expect state.round(60, [on("a", 40)]) == "in_service: a in_service"
  state.withdraw(Set.of([mistake]), at(now), 5m)
  expect state.last_known(now) == "in_service at 40 by feed"
}

test "trouble that started the count over during a hold still does once that's withdrawn" {
  mistake = crew(out("a", 125))
  var state = State.new()
  for answer in [out("a", 50), on("a", 105)] { _ = state.round(150, [answer]) }
  _ = state.round_with(150, [mistake], [missed("a")])
  for answer in [out("a", 50), out("a", 60), on("a", 110), out("a", 70)] {
    _ = state.round(150, [answer])
  }

  state.withdraw(Set.of([mistake]), at(150), 5m)
  expect state.last_known(150) == "outage at 70 by feed"
}

// What reaches the worker in one round.
type Event = answered(Answer) | reported(Report) | withdrawn(Report)

// The feed may lag or repeat itself, but its dates never go back. Times are multiples of 10
// seconds, so that many are equal.
fn story(edit rng: random.Rng) -> List<(Int, Event)> {
  var rounds = List<(Int, Event)>(), outs = List<Report>(), now = 0, feed_at = -600
  var from_feed = out("a", feed_at)
  for index in 0..30 {
    now += if rng.below(6) == 0 { 400 } else { 30 }
    date = now - 10 * rng.below(if rng.below(4) == 0 { 50 } else { 6 })
    kind = rng.below(10)
    if kind < 2 and not outs.is_empty() {
      rounds.push((now, :withdrawn(outs.remove(rng.below(outs.size)))))
    } else if kind < 5 {
      report = crew(if rng.below(3) == 0 { on("a", date) } else { out("a", date) }, "Unit {index}")
      if report.seen.power_out { outs.push(report) }
      rounds.push((now, :reported(report)))
    } else {
      if date > feed_at {
        from_feed = if rng.below(5) == 0 { out("a", date) } else { on("a", date) }
      }

      feed_at = max(feed_at, date)
      rounds.push((now, :answered(from_feed)))
    }
  }

  rounds
}

fn State.play(edit self, seconds: Int, event: Event) -> Entry {
  var answer = missed("a")
  match event {
    :answered(given) => answer = given
    :reported(report) => @take_in([report], Set.of(["a"]), at(seconds), 5m)
    :withdrawn(report) => @withdraw(Set.of([report]), at(seconds), 5m)
  }

  @close_round([answer], at(seconds), 5m).regions[0]
}

// What a region that isn't in service should show after the last of these rounds, which is a
// withdrawal. `shown` has its status after each of the others.
fn due_after(rounds: [(Int, Event)], shown: [Status]) -> (Status, Moment?) {
  var twin = State.new(), latest: Moment? = none, began = 0
  for index, (seconds, event) in rounds {
    seen = match event {
      :answered(answer) => answer.seen
      :reported(report) if not rounds.any(round => round.1 == :withdrawn(report)) => report.seen
      else => continue
    }

    _ = twin.play(seconds, event)
    if seen is some(trouble) and trouble.power_out {
      is_new = (latest else at(-9000)) < trouble.observed_at
      if is_new { latest = trouble.observed_at }

      // A hold is an outage however old its report is.
      if is_new or event is :reported(_) and not has_crew_on_after(trouble, rounds[..index]) {
        began = index
      }
    }
  }

  without = twin.evidence("a")
  if without.cleared_at is some(first) and at(rounds[rounds.size - 1].0) - first <= 5m {
    return (:in_service, without.last_healthy)
  }

  if latest is none or shown[began..].has(:in_service) {
    (:unknown, none)
  } else {
    (:outage, latest)
  }
}

fn has_crew_on_after(trouble: Observation, rounds: [(Int, Event)]) -> Bool {
  rounds.any(((_, event)) => {
    event is :reported(report)
      and not report.seen.power_out
      and report.seen.observed_at > trouble.observed_at
  })
}

test "a withdrawal leaves the status that the rule for it gives" {
  for seed in 0..1000 {
    var rng = random.new(u64(seed)), state = State.new(), shown = List<Status>()
    rounds = story(edit rng)
    for index, (seconds, event) in rounds {
      entry = state.play(seconds, event)
      if event is :withdrawn(_) {
        if shown.last() == :in_service {
          expect entry.status == :in_service
        } else {
          expect (entry.status, entry.as_of) == due_after(rounds[..=index], shown)
        }
      }

      shown.push(entry.status)
    }
  }
}

test "old good service doesn't clear the feed's trouble that a withdrawn report had outdated" {
  is_heard_first = each(true, false)
  mistake = crew(out("a", 50))
  var state = State.new()
  _ = state.round(30, [if is_heard_first { out("a", 30) } else { missed("a") }])
  _ = state.round_with(60, [mistake], [if is_heard_first { missed("a") } else { out("a", 30) }])
  state.withdraw(Set.of([mistake]), at(90), 5m)
  for observed in [10, 20, 30, 40] {
    expect state.round(90, [on("a", observed)]) == "outage?: a outage?"
  }

  expect state.round(90, [on("a", 45)]) == "in_service: a in_service"
}

test "good service from during a hold counts once that's withdrawn, but not if it was lifted" {
  (first, lift, second) = (crew(out("a", 0)), crew(on("a", 70)), crew(out("a", 80)))
  var state = State.new()
  _ = state.round_with(30, [first], [on("a", 30)])
  _ = state.round(60, [on("a", 60)])
  _ = state.round_with(90, [lift, second], [missed("a")])
  state.withdraw(Set.of([second]), at(120), 5m)
  expect state.last_known(120) == "outage at 0 by crew"
  state.withdraw(Set.of([first, second]), at(150), 5m)
  expect state.last_known(150) == "in_service at 70 by crew"
}

test "the hold passes to an out that remains, and no other region changes" {
  remaining_at = each(0, 10, 20)
  mistake = crew(out("a", 10))
  reports = [mistake, crew(out("a", remaining_at), "Unit 9"), crew(out("b", 10))]
  var state = State.new()
  _ = state.round_with(30, reports, [on("a", 30), on("b", 30)])
  state.withdraw(Set.of([mistake]), at(60), 5m)
  for now in [60, 90] {
    expect state.round(now, [on("a", now), on("b", now)]) == "outage?: a outage?, b outage?"
  }

  expect state.last_known(120) == "outage at {remaining_at} by crew"
}

test "good service that was stale when it was heard doesn't count after a withdrawal" {
  mistake = crew(out("a", 5))
  var state = State.new()
  _ = state.round_with(5, [mistake], [out("a", 0)])
  for observed in [10, 20] { _ = state.close_round([on("a", observed)], at(100), 1m) }
  state.withdraw(Set.of([mistake]), at(120), 5m)
  expect state.last_known(120) == "outage at 0 by feed"
}

// The release before withdrawals saved this, with a out at 30 by its feed, and at 50 by Unit 7.
const held_state = "837701044f2ef362416186bf0d216b5c79f69b96a5a8bb82e73360961e8070932b17650601c010"
  + "cde0c031e01e8070932b176506e061832f96bf9867fd82e73360961e8070932b1765060146556e697420374161"
  + "1d603a5d18a301"

fn decode(hex: Str) -> State {
  saved = codec.from_hex(hex) else panic("this is hex")
  bytes.try_decode<State>(saved) else panic("an older state can be read")
}

test "an older state's report can be withdrawn, and old good service still restores nothing" {
  var state = decode(held_state)
  expect state.last_known(90) == "outage at 50 by crew"
  state.withdraw(Set.of([crew(out("a", 50))]), at(120), 5m)
  for observed in [10, 20, 50, 60] {
    expect state.round(120, [on("a", observed)]) == "unknown?: a unknown?"
  }

  expect state.round(120, [on("a", 70)]) == "in_service: a in_service"
}

test "in an older state, the feed's trouble counts once it's heard again" {
  is_heard_during_hold = each(true, false)
  var state = decode(held_state)
  if is_heard_during_hold { _ = state.round(90, [out("a", 30)]) }
  state.withdraw(Set.of([crew(out("a", 50))]), at(90), 5m)
  if not is_heard_during_hold { _ = state.round(90, [out("a", 30)]) }
  expect state.last_known(120) == "outage at 30 by feed"
}

test "withdrawing a new report leaves an older state's hold, and the other way round" {
  (withdrawn_at, remaining_at) = each((80, 50), (50, 80))
  var state = decode(held_state)
  _ = state.round_with(90, [crew(out("a", 80))], [on("a", 90)])
  state.withdraw(Set.of([crew(out("a", withdrawn_at))]), at(120), 5m)
  _ = state.round(120, [on("a", 120)])
  expect state.last_known(150) == "outage at {remaining_at} by crew"
}

test "in an older state, a withdrawal leaves what the feed and the other reports are known to show" {
  cases: [(List<Answer>, Answer, Str, Bool)] = [
    ([], out("a", 30), "outage at 30 by feed", false),
    ([out("a", 30)], missed("a"), "outage at 30 by crew", true),
    ([out("a", 10), on("a", 10)], missed("a"), "outage at 10 by crew", true),
    ([out("a", 10), on("a", 20)], missed("a"), "outage at 10 by crew", false),
    ([on("a", 40)], on("a", 50), "in_service at 50 by feed", false),
  ]
  mistake = crew(out("a", 30), "Unit 9")
  for (others, answer, expected, is_held) in cases {
    var state = State.new()
    _ = state.round_with(60, others.map(other => crew(other)) + [mistake], [answer])
    state.journals.clear()
    state.withdraw(Set.of([mistake]), at(90), 5m)
    expect state.last_known(90) == expected and state.evidence("a").is_held() == is_held
  }
}

// The release that first kept journals saved this. A crew said that a was out at 0 and on at 10,
// its feed restored it at 20, and a crew said out at 40. The feed of b said out at 0, a crew said
// out at 10, and the feed then said on at 20 and 40.
const journaled_state = [
  "8477014b2d044f2ef364416187bf0d216b5c79f69be6a096a5a8bb82e73360961e00dafa2a17650601c010cde0c0",
  "31e0e01e00dafa2a176506e0416287bf0d216b5c79f69be6a096a5a8bb82e73360961e8016312917650601c010cd",
  "e0c031e0e01e80163129176506e0644161846c28f4614b7567fc6087bf0d216b5c79f69be6a096a5a8bbe0c010cd",
  "e0c010cde0e0e087bf0d216b5c79f69be6a096a5a8bb82e73360961e00dafa2a17650601c010cde0c031e0e01e00",
  "dafa2a176506e0a404ad422f96bf98ec9e1e8016312917650682e73360961e008098281765060146556e69742037",
  "1b00a3e1111e00adc92917650682e73360961e801631291765060046556e697420371b00a3e1111e00adc9291765",
  "0682e73360961e00adc92917650600e01b00a3e1111e00dafa2a17650682e73360961e00dafa2a1765060146556e",
  "697420371b00a3e1114162846c28f4614b7567fca204ad422f96bf98ec9e1e00adc92917650682e73360961e00ad",
  "c92917650600e01b00a3e1111e00dafa2a17650682e73360961e00dafa2a17650600e01b00a3e11187bf0d216b5c",
  "79f69be6a096a5a8bbe0c010cde0c010cde01e00809828176506e087bf0d216b5c79f69be6a096a5a8bb82e73360",
  "961e8016312917650601c010cde0c031e0e01e80163129176506e0a104ad422f96bf98ec9e1e00adc92917650682",
  "e73360961e801631291765060146556e697420371b00a3e11164832f96bf9867fd82e73360961e00809828176506",
  "0146556e697420374161832f96bf9867fd82e73360961e801631291765060046556e697420374161832f96bf9867",
  "fd82e73360961e801631291765060146556e697420374162832f96bf9867fd82e73360961e00dafa2a1765060146",
  "556e6974203741611d40ec5c18a301",
].join("")

test "an older journal shows which trouble is over" {
  (now, statuses) = each(
    (60, "in_service?: a in_service?, b in_service?"),
    (9000, "outage?: a unknown?, b outage?"),
  )
  var state = decode(journaled_state)
  state.withdraw(Set.of([crew(out("a", 40)), crew(out("b", 10))]), at(now), 5m)
  expect state.round(now, [missed("a"), missed("b")]) == statuses
}

// The same release saved this after the feed of a said out at 50 and on at 105, a crew said out at
// 125, and the feed said out at 50, out at 60, on at 110 and out at 70. It dropped the out at 60.
const disorderly_state = [
  "8477014b2d044f2ef362416187bf0d216b5c79f69be6a096a5a8bb82e73360961e40d90b3017650601c010cde0c0",
  "31e0e01e40d90b30176506e0624161846c28f4614b7567fca304ad422f96bf98ec9e1e4018b73117650682e73360",
  "961e8070932b17650601e01b00a3e1111ec09cd53117650682e73360961e80f7262f17650600e01b00a3e1111e00",
  "dfe43117650682e73360961e809dc42c17650601e01b00a3e11187bf0d216b5c79f69be6a096a5a8bbe0c010cd1e",
  "40acda2e176506c010cde01e8070932b176506e087bf0d216b5c79f69be6a096a5a8bb82e73360961e40d90b3017",
  "650601c010cde0c031e0e01e40d90b30176506e0a104ad422f96bf98ec9e1e00d6a73117650682e73360961e40d9",
  "0b301765060146556e697420371b00a3e11161832f96bf9867fd82e73360961e40d90b301765060146556e697420",
  "3741611d60b15e18a301",
].join("")

test "an older journal that kept too little of a feed errs towards an outage" {
  var state = decode(disorderly_state)
  state.withdraw(Set.of([crew(out("a", 125))]), at(180), 5m)
  expect state.last_known(180) == "outage at 70 by feed"
}
