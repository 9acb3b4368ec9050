import ../samples { crew, feed, on, out }

test "a crew's trouble holds a region, whatever its feed says before or after" {
  expect status_after([crew(out(0)), feed(on(30)), feed(on(60))]) == :outage
  expect status_after([feed(on(30)), feed(on(60)), crew(out(-9000), heard: 60)]) == :outage
  expect status_after([crew(out(0)), feed(out(30)), feed(on(60)), feed(on(90))]) == :outage

  // Its date is older than trouble that has been cleared.
  expect status_after([feed(out(10)), feed(on(30)), feed(on(60)), crew(out(0), heard: 90)])
    == :outage
}

test "good service from before or during a hold doesn't count once it's lifted" {
  expect status_after([feed(on(30)), crew(out(0), heard: 30), crew(on(60))]) == :outage
  expect status_after([crew(out(0)), feed(on(30)), feed(on(40)), crew(on(60))]) == :outage
}

test "the report that lifts a hold is the first confirmation, if it's recent" {
  second = each(feed(on(400)), crew(on(400)))
  expect status_after([crew(out(0)), crew(on(100), heard: 400), second]) == :in_service
  expect status_after([crew(out(0)), crew(on(99), heard: 400), second]) == :outage
}

test "a later report lifts a hold, even if it's stale or the feed has later trouble" {
  (trouble_at, on_at) = each((0, 1), (8990, 8980))
  lifted = [crew(out(0)), feed(out(trouble_at)), crew(on(on_at), heard: 9000)]
  expect status_after(lifted + [feed(on(9000))]) == :outage
  expect status_after(lifted + [feed(on(9000)), feed(on(9030))]) == :in_service
}

test "a hold goes by the reports' times and not their order, and at equal times out wins" {
  (on_at, is_held) = each((29, true), (30, true), (31, false))
  reports = [crew(out(30), heard: 60), crew(on(on_at), heard: 60)]
  expect evidence_after(reports).is_held() == is_held
  expect evidence_after(reports.reversed()).is_held() == is_held
}

test "a crew's trouble that's older than its latest report is like a feed's" {
  start = [crew(on(30)), feed(on(60))]
  expect status_after(start + [crew(out(29), heard: 90)]) == :in_service

  reopened = [crew(on(30)), crew(out(29), heard: 60), feed(on(60))]
  expect status_after(reopened) == :outage
  expect status_after(reopened + [feed(on(90))]) == :in_service
}

test "good service that's heard again after a hold counts then" {
  expect status_after([crew(out(0)), feed(on(20)), crew(on(30)), feed(on(20), heard: 30)])
    == :in_service
}
