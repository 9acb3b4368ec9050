import ./heard { Heard }
import ./samples { crew, feed, on, out }

fn evidence_after(history: [Heard]) -> Evidence {
  var evidence = Evidence.new()
  for heard in history { evidence = heard.added_to(evidence) }
  evidence
}

fn status_after(history: [Heard]) -> Status { evidence_after(history).status() }

test "a new region is unknown until it has trouble or two healthy observations" {
  expect status_after([]) == :unknown
  expect status_after([feed(on(0))]) == :unknown
  expect status_after([feed(on(0)), feed(on(30))]) == :in_service
  expect status_after([feed(out(0), heard: 9000)]) == :outage
}

test "restoration takes two healthy observations, in either order" {
  expect status_after([feed(out(0)), feed(on(30))]) == :outage
  expect status_after([feed(out(0)), feed(on(30)), feed(on(60))]) == :in_service
  expect status_after([feed(out(0)), feed(on(60)), feed(on(30), heard: 90)]) == :in_service
}

test "the same observation counts once" {
  expect status_after([feed(out(0)), feed(on(30)), feed(on(30), heard: 60)]) == :outage
}

test "good service from before the trouble, or from the same moment, doesn't count" {
  expect status_after([feed(out(50)), feed(on(10), heard: 60), feed(on(20), heard: 90)]) == :outage
  expect status_after([feed(out(50)), feed(on(50), heard: 60), feed(on(90))]) == :outage
  expect status_after([feed(on(0)), feed(on(50)), feed(out(50))]) == :outage
}

test "both observations have to be recent when the second is heard" {
  expect status_after([feed(out(0)), feed(on(30)), feed(on(330))]) == :in_service
  expect status_after([feed(out(0)), feed(on(30)), feed(on(331))]) == :outage
  expect status_after([feed(out(0)), feed(on(30)), feed(on(331)), feed(on(360))]) == :in_service
  expect status_after([feed(out(0)), feed(on(400)), feed(on(30), heard: 430)]) == :outage
}

test "new trouble starts the count over, and trouble that was already known doesn't" {
  expect status_after([feed(out(0)), feed(on(30)), feed(out(60)), feed(on(90))]) == :outage
  expect status_after([feed(out(0)), feed(on(30)), feed(out(20), heard: 60), feed(on(90))])
    == :outage
  expect status_after([feed(out(0)), feed(on(30)), feed(out(0), heard: 60), feed(on(90))])
    == :in_service
}

test "older trouble doesn't make room for older good service" {
  expect status_after([
    feed(out(50)),
    feed(out(0), heard: 60),
    feed(on(10), heard: 90),
    feed(on(20), heard: 120),
  ]) == :outage
}

test "late trouble reopens an outage unless both confirmations came after it" {
  expect status_after([feed(on(30)), feed(on(60)), feed(out(29), heard: 90)]) == :in_service
  expect status_after([feed(on(30)), feed(on(60)), feed(out(30), heard: 90)]) == :outage
}

test "good service that's dated in the future doesn't count" {
  expect status_after([feed(out(0)), feed(on(40), heard: 30), feed(on(70), heard: 60)])
    == :in_service
  expect status_after([feed(out(0)), feed(on(41), heard: 30), feed(on(70), heard: 60)]) == :outage
}

test "a feed whose clock runs fast can't clear an outage with its older reports" {
  expect status_after([feed(out(120), heard: 0), feed(on(60)), feed(on(90))]) == :outage
}

test "an observation from before the clock was set back doesn't block restoration" {
  expect status_after([feed(out(0)), feed(on(9000)), feed(on(30)), feed(on(60))]) == :in_service
}

test "confirmations from before the clock was set back don't outweigh trouble" {
  // Only our clock goes back.
  expect status_after([feed(on(9000)), feed(on(9030)), feed(out(9060), heard: 0)]) == :outage

  // The feed's clock goes back with ours.
  expect status_after([feed(on(9000)), feed(on(9030)), feed(out(0))]) == :outage
  expect status_after([feed(out(8000)), feed(on(9000)), feed(on(9030)), feed(out(0))]) == :outage
  expect status_after([feed(on(9000)), feed(on(9030)), feed(on(30)), feed(out(0), heard: 60)])
    == :outage
}

// ## Crews

test "two crew reports restore a region, and so does one with the feed's" {
  expect status_after([feed(out(0)), crew(on(30))]) == :outage
  expect status_after([feed(out(0)), crew(on(30)), crew(on(60))]) == :in_service
  expect status_after([feed(out(0)), crew(on(30)), feed(on(60))]) == :in_service
  expect status_after([feed(out(0)), feed(on(30)), crew(on(60))]) == :in_service
}

test "observations of the same moment count once, whoever made them" {
  expect status_after([feed(out(0)), crew(on(30)), each(feed(on(30)), crew(on(30)))]) == :outage
}

test "a crew's good service counts only if it's recent and later than all trouble" {
  expect status_after([feed(out(0)), crew(on(30), heard: 331), feed(on(331))]) == :outage
  expect status_after([feed(out(50)), crew(on(50)), feed(on(60))]) == :outage
}

test "the source is whoever made the latest observation, and the feed if both did" {
  (crew_at, expected) = each((29, Source.feed), (30, Source.feed), (31, Source.crew))
  troubles = [feed(out(30)), crew(out(crew_at))]
  expect evidence_after(troubles).trouble_source == expected
  expect evidence_after(troubles.reversed()).trouble_source == expected

  confirmations = [feed(on(30)), crew(on(crew_at))]
  expect evidence_after(confirmations).healthy_source == expected
  expect evidence_after(confirmations.reversed()).healthy_source == expected
}
