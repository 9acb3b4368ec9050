// States that older releases saved, byte for byte. Each has to open, and mean what it did.
import bytes
import codec
import ../notice { Answer, Entry }
import ../region { Observation }
import ../samples { answer, at, missed, on, out, report }
import ../state { State, forget_journals, last_known, round, round_with }

fn decode(hex: Str) -> State {
  saved = codec.from_hex(hex) else panic("this is hex")
  bytes.try_decode<State>(saved) else panic("an older state can be read")
}

// ## A release without crew reports

// It saved this with a out at 0 and on at 30, and b on at 0 and 30.
const state_without_reports = [
  "8277012ef3644161835c7996a5a8bb1e8043622a1765061e00809828176506e04162835c7996a5a8bb1e8043622a",
  "176506e01e008098281765061d30c55c18a301",
].join("")

test "a state from before crew reports still opens, with the feed as its source" {
  var state = decode(state_without_reports)
  issued = state.close_round([missed("a"), missed("b")], at(60), 5m)
  expect issued.regions == [
    Entry { name: "a", status: :outage, confirmed: false, as_of: at(0), source: :feed },
    Entry { name: "b", status: :in_service, confirmed: false, as_of: at(30), source: :feed },
  ]
  expect round(edit state, 90, [answer("a", on(90))]) == "in_service: a in_service"
}

// ## A release without `withdraw`

// It saved this with a out at 30 by its feed, and at 50 by Unit 7.
const state_without_journals = [
  "837701044f2ef362416186bf0d216b5c79f69b96a5a8bb82e73360961e8070932b17650601c010cde0c031e01e80",
  "70932b176506e061832f96bf9867fd82e73360961e8070932b1765060146556e6974203741611d603a5d18a301",
].join("")

test "an older state's report can be withdrawn, and old good service still restores nothing" {
  var state = decode(state_without_journals)
  expect last_known(edit state, 90) == "outage at 50 by crew"
  state.withdraw(Set.of([report("a", out(50))]), at(120), 5m)
  for observed in [10, 20, 50, 60] {
    expect round(edit state, 120, [answer("a", on(observed))]) == "unknown?: a unknown?"
  }

  expect round(edit state, 120, [answer("a", on(70))]) == "in_service: a in_service"
}

test "in an older state, the feed's trouble counts once it's heard again" {
  is_heard_during_hold = each(true, false)
  var state = decode(state_without_journals)
  if is_heard_during_hold { _ = round(edit state, 90, [answer("a", out(30))]) }
  state.withdraw(Set.of([report("a", out(50))]), at(90), 5m)
  if not is_heard_during_hold { _ = round(edit state, 90, [answer("a", out(30))]) }
  expect last_known(edit state, 120) == "outage at 30 by feed"
}

test "withdrawing a new report leaves an older state's hold, and the other way round" {
  (withdrawn_at, remaining_at) = each((80, 50), (50, 80))
  var state = decode(state_without_journals)
  _ = round_with(edit state, 90, [report("a", out(80))], [answer("a", on(90))])
  state.withdraw(Set.of([report("a", out(withdrawn_at))]), at(120), 5m)
  _ = round(edit state, 120, [answer("a", on(120))])
  expect last_known(edit state, 150) == "outage at {remaining_at} by crew"
}

test "in an older state, a withdrawal leaves what the feed and the other reports are known to show" {
  cases: [(List<Observation>, Answer, Str, Bool)] = [
    ([], answer("a", out(30)), "outage at 30 by feed", false),
    ([out(30)], missed("a"), "outage at 30 by crew", true),
    ([out(10), on(10)], missed("a"), "outage at 10 by crew", true),
    ([out(10), on(20)], missed("a"), "outage at 10 by crew", false),
    ([on(40)], answer("a", on(50)), "in_service at 50 by feed", false),
  ]
  mistake = report("a", out(30), "Unit 9")
  for (others, given, expected, is_held) in cases {
    var state = State.new()
    _ = round_with(edit state, 60, others.map(seen => report("a", seen)) + [mistake], [given])
    forget_journals(edit state)
    state.withdraw(Set.of([mistake]), at(90), 5m)
    expect last_known(edit state, 90) == expected and state.evidence("a").is_held() == is_held
  }
}

// ## A release with version 1 of the journal

// It saved this after a crew said that a was out at 0 and on at 10, its feed restored it at 20, and
// a crew said out at 40. The feed of b said out at 0, a crew said out at 10, and the feed then said
// on at 20 and 40.
const state_with_journals_v1 = [
  "8477014b2d044f2ef364416187bf0d216b5c79f69be6a096a5a8bb82e73360961e00dafa2a17650601c010cde0c0",
  "31e0e01e00dafa2a176506e0416287bf0d216b5c79f69be6a096a5a8bb82e73360961e8016312917650601c010cd",
  "e0c031e0e01e80163129176506e0644161846c28f4614b7567fc6087bf0d216b5c79f69be6a096a5a8bbe0c010cd",
  "e0c010cde0e0e087bf0d216b5c79f69be6a096a5a8bb82e73360961e00dafa2a17650601c010cde0c031e0e01e00",
  "dafa2a176506e0a404ad422f96bf98ec9e1e8016312917650682e73360961e008098281765060146556e69742037",
  "1b00a3e1111e00adc92917650682e73360961e801631291765060046556e697420371b00a3e1111e00adc9291765",
  "0682e73360961e00adc92917650600e01b00a3e1111e00dafa2a17650682e73360961e00dafa2a1765060146556e",
  "697420371b00a3e1114162846c28f4614b7567fca204ad422f96bf98ec9e1e00adc92917650682e73360961e00ad",
  "c92917650600e01b00a3e1111e00dafa2a17650682e73360961e00dafa2a17650600e01b00a3e11187bf0d216b5c",
  "79f69be6a096a5a8bbe0c010cde0c010cde01e00809828176506e087bf0d216b5c79f69be6a096a5a8bb82e73360",
  "961e8016312917650601c010cde0c031e0e01e80163129176506e0a104ad422f96bf98ec9e1e00adc92917650682",
  "e73360961e801631291765060146556e697420371b00a3e11164832f96bf9867fd82e73360961e00809828176506",
  "0146556e697420374161832f96bf9867fd82e73360961e801631291765060046556e697420374161832f96bf9867",
  "fd82e73360961e801631291765060146556e697420374162832f96bf9867fd82e73360961e00dafa2a1765060146",
  "556e6974203741611d40ec5c18a301",
].join("")

test "an older journal shows which trouble is over" {
  (now, statuses) = each(
    (60, "in_service?: a in_service?, b in_service?"),
    (9000, "outage?: a unknown?, b outage?"),
  )
  var state = decode(state_with_journals_v1)
  state.withdraw(Set.of([report("a", out(40)), report("b", out(10))]), at(now), 5m)
  expect round(edit state, now, [missed("a"), missed("b")]) == statuses
}

// It saved this after the feed of a said out at 50 and on at 105, a crew said out at 125, and the
// feed said out at 50, out at 60, on at 110 and out at 70. It dropped the out at 60.
const disorderly_state_v1 = [
  "8477014b2d044f2ef362416187bf0d216b5c79f69be6a096a5a8bb82e73360961e40d90b3017650601c010cde0c0",
  "31e0e01e40d90b30176506e0624161846c28f4614b7567fca304ad422f96bf98ec9e1e4018b73117650682e73360",
  "961e8070932b17650601e01b00a3e1111ec09cd53117650682e73360961e80f7262f17650600e01b00a3e1111e00",
  "dfe43117650682e73360961e809dc42c17650601e01b00a3e11187bf0d216b5c79f69be6a096a5a8bbe0c010cd1e",
  "40acda2e176506c010cde01e8070932b176506e087bf0d216b5c79f69be6a096a5a8bb82e73360961e40d90b3017",
  "650601c010cde0c031e0e01e40d90b30176506e0a104ad422f96bf98ec9e1e00d6a73117650682e73360961e40d9",
  "0b301765060146556e697420371b00a3e11161832f96bf9867fd82e73360961e40d90b301765060146556e697420",
  "3741611d60b15e18a301",
].join("")

test "an older journal that kept too little of a feed errs towards an outage" {
  var state = decode(disorderly_state_v1)
  state.withdraw(Set.of([report("a", out(125))]), at(180), 5m)
  expect last_known(edit state, 180) == "outage at 70 by feed"
}
