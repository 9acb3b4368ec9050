// Cases in which the pruning has to keep an answer, and that it still keeps few.
import random
import ../samples { at, crew, feed, mistyped, on, out, report }

// Returns the evidence once every crew report but those in `remaining` has been withdrawn.
fn after_withdrawal(history: [Heard], remaining: [Report] = []) -> Evidence {
  var journal = Journal.new(Evidence.new())
  for heard in history { journal.add(heard) }
  journal.keep_only(remaining)
  journal.evidence()
}

test "a slow feed's answer during a hold still pairs up with good service from before it" {
  history = [
    crew(on(650), heard: 640, by: "Ann"),
    crew(out(650), heard: 670, by: "Bo"),
    feed(on(400), heard: 700),
    feed(on(710), heard: 730),
    feed(on(1110), heard: 1130),
  ]
  expect after_withdrawal(history, [report("a", on(650), "Ann")]).cleared_at == at(650)
}

test "trouble that's heard during a hold, after the clock is set back, outlasts the withdrawal" {
  history = [
    feed(on(460)),
    crew(out(530), heard: 550, by: "Ann"),
    feed(on(580)),
    feed(out(430), heard: 610),
    feed(on(-6630), heard: -6530),
    feed(out(-6510), heard: -6470),
  ]
  expect after_withdrawal(history).status() == :outage
}

test "the feed's latest trouble is still the source, once a clock that's set back has capped it" {
  history = [
    crew(out(20), by: "Ann"),
    crew(out(40), by: "Bo"),
    feed(out(10), heard: 60),
    feed(out(30), heard: 90),
    feed(out(0), heard: 120),
    feed(on(-7200)),
  ]
  expect after_withdrawal(history, [report("a", out(20), "Ann")]).trouble_source == :feed
}

test "real trouble between two mistyped dates outlasts a withdrawal" {
  history = [
    feed(mistyped, heard: 0),
    crew(out(0), heard: 10, by: "Ann"),
    feed(out(1_999_999_999), heard: 20),
    feed(out(30)),
    feed(out(4000)),
    feed(mistyped, heard: 4030),
  ]
  expect after_withdrawal(history).last_trouble == at(4000)
}

test "each role finds its own answer" {
  answers = [
    feed(on(-900), heard: 0),
    feed(out(-900), heard: 10),
    feed(on(20)),
    feed(on(20), heard: 30),
    feed(on(40)),
    feed(out(50)),
    feed(mistyped, heard: 60),
    feed(out(70)),
    feed(out(0), heard: 80),
    feed(on(90)),
  ]
  expect Role.first_confirmation.find_in(answers) == 2
  expect Role.second_confirmation.find_in(answers) == 4
  expect Role.first_recent_trouble.find_in(answers) == 5
  expect Role.latest_trouble.find_in(answers) == 6
  expect Role.latest_believable_trouble.find_in(answers) == 7
  expect Role.last_heard_trouble.find_in(answers) == 8
}

test "the answer that would move a mistyped date is kept, though the journal ignores that date" {
  moved = slow_evidence([feed(mistyped, heard: 0), feed(on(10))])
  answers = [feed(on(20)), feed(on(30)), feed(mistyped, heard: 40)]
    + [50, 60, 70, 80].map(observed => feed(on(observed)))
  expect pruned(answers, moved) == answers.filter(answer => answer.seen != on(60))
}

test "a journal doesn't grow with a feed that takes turns at good service and older trouble" {
  var journal = Journal.new(slow_evidence([feed(on(-10), heard: 0), feed(on(0))]))
  for now in 0..3000 by 10 {
    journal.add(feed(on(now)))
    journal.add(feed(out(now - 30), heard: now))
    expect journal.answers.size <= 12
  }
}

test "a journal doesn't grow with the rounds" {
  var rng = random.new(1), journal = Journal.new(Evidence.new())
  for heard in story(edit rng, each(Manner.all), 50_000, 0) {
    journal.add(heard)
    expect journal.answers.size <= 12 and journal.past.is_empty()
  }
}
