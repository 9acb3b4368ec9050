// These tests run the real main against fake services, on a simulated network and clock.
import json
import sim
import tasks
import time
import unix
import server/scenarios {
  FakeResponse, HostProcess, PeerRequest, PeerResponse, Peers, checkpoint, peer_address,
  run_command, set_peer, start_command, wait, write_file, power_loss, read_file, remove_file,
  set_disk_fault, move_clock, read_file_bytes,
}
import ./notice { Notice }
import ./region { Observation }

with scenarios

// ## The fake services

// What a feed reports. `out` and `on` are observed at the moment that it's asked.
type Reading = out | on | stuck(Observation) | redirect(path: Text)

shared type Services {
  readings: Map<Text, Reading> = Map.of_pairs([("north", :out), ("south", :on)]),
  // Every notice that reached the publisher, in order of arrival, and the one that it shows.
  received: List<Notice> = [],
  shown: Notice? = none,
}

Services is Peers {
  fn respond(edit self, request: PeerRequest) -> FakeResponse {
    if request.peer == "publisher" { @take_notice(request) } else { @report(request) }
  }
}

fn Services.report(self, request: PeerRequest) -> FakeResponse {
  expect request.route == ["GET", "status"] and request.header("authorization") is none
  seen = match @readings.get(request.peer) else panic("every feed has a reading") {
    :out => Observation { power_out: true, observed_at: request.at }
    :on => Observation { power_out: false, observed_at: request.at }
    :stuck(observation) => observation
    :redirect(path) => return FakeResponse { status: 302, headers: [("location", path)] }
  }

  FakeResponse { body: json.encode(seen) }
}

fn Services.take_notice(edit self, request: PeerRequest) -> FakeResponse {
  expect request.route == ["PUT", "notice"]
  expect request.header("authorization") == "Bearer placeholder-token"
  sent = json.try_decode<Notice>(request.body) else panic("a notice can be read")

  // Ordering by number only works if a number always stands for the same notice.
  expect @received.all(other => other.sequence != sent.sequence or other == sent)
  @received.push(sent)

  if @shown is some(shown) and shown.sequence > sent.sequence {
    return FakeResponse { status: 409 }
  }

  @shown = sent
  FakeResponse { status: 204 }
}

fn Services.set_reading(edit self, region: Str, reading: Reading) { @readings[region] = reading }

with Peers = Services {}

// ## Running the worker

// Each region has a name, and the name of the fake that's its feed.
fn regions_file(regions: [(Text, Text)]) -> Text {
  objects = regions.map(((name, peer)) => {
    json.object().put("name", name).put("feed", "{peer_address(peer)}/status").finish()
  })

  "[{objects.join(",")}]"
}

fn with_services(story: fn()) {
  variables: [Str] = [
    "PUBLISHER_URL={peer_address("publisher")}/notice",
    "PUBLISHER_TOKEN=placeholder-token",
  ]
  file = regions_file([("north", "north"), ("south", "south")])
  scenarios.run(main, autostart: false, settings: variables, files: [("regions.json", file)], story)
}

const arguments = "regions.json saved"

// Returns once the first round is over, halfway to the second. So does each `wait(30s)` after it.
fn start_worker() -> HostProcess {
  worker = start_command(arguments)
  wait(15s)
  worker
}

// The public notice in brief, with ? after each region that's unconfirmed.
fn shown() -> Text {
  current = Peers.shown else return "nothing"
  current.regions
    .map(entry => "{entry.name} {entry.status.name}{if entry.confirmed { "" } else { "?" }}")
    .join(", ")
}

fn after_next_round() -> Text {
  wait(30s)
  shown()
}

// ## Rounds

test "a storm comes and goes" {
  with_services(() => {
    _ = start_worker()
    expect shown() == "north outage, south unknown?"
    expect after_next_round() == "north outage, south in_service"

    Peers.set_reading("north", :on)
    expect after_next_round() == "north outage?, south in_service"
    Peers.set_reading("north", :out)
    expect after_next_round() == "north outage, south in_service"
    Peers.set_reading("north", :on)
    expect after_next_round() == "north outage?, south in_service"
    expect after_next_round() == "north in_service, south in_service"
    expect Peers.received.size == 6
  })
}

test "a feed that repeats one healthy observation never clears its outage" {
  with_services(() => {
    _ = start_worker()
    Peers.set_reading("north", :stuck(Observation { power_out: false, observed_at: Clock.now() }))
    for _ in 0..15 {
      expect after_next_round() == "north outage?, south in_service"
    }
  })
}

test "a feed with a wrong date is unconfirmed, and the log says why" {
  offset = each(-6m, 1m, -24h * 400, 24h * 400)
  with_services(() => {
    misdated = Observation { power_out: true, observed_at: Clock.now() + offset }
    Peers.set_reading("north", :stuck(misdated))
    worker = start_worker()
    expect shown() == "north outage?, south unknown?"
    expect worker.stderr().contains("the report from north is stale or in the future")
  })
}

test "a feed that hangs or fails keeps its last status, and the notice goes out on time" {
  with_services(() => {
    _ = start_worker()
    set_peer("north", each(:stall, :down, :drop, :status(500), :slow(11s)))
    set_peer("south", :slow(9s))
    wait(25.5s)  // This is half a second past the second round's deadline.
    expect shown() == "north outage?, south in_service"

    set_peer("north", :ok)
    expect after_next_round() == "north outage, south in_service"
  })
}

test "hundreds of hung feeds neither hold up the notice nor keep a later feed waiting" {
  with_services(() => {
    hung: List<(Text, Text)> = List.filled_by(200, number => ("hung {number}", "south"))
    regions = hung + [("north", "north")]
    write_file("regions.json", regions_file(regions))
    set_peer("south", :stall)
    set_peer("north", :slow(9s))
    worker = start_command(arguments)
    wait(10.5s)

    expect shown() == hung.map(((name, _)) => "{name} unknown?, ").join("") + "north outage"
    expect worker.stderr().count("no answer from") == hung.size
  })
}

test "a redirect is a failure, and isn't followed" {
  with_services(() => {
    Peers.set_reading("north", :redirect("/status/moved"))  // The fake rejects a call to this.
    worker = start_worker()
    expect shown() == "north unknown?, south unknown?"
    expect worker.stderr().contains("no answer from north")
  })
}

test "a feed that recovers before the deadline is confirmed in that round" {
  with_services(() => {
    set_peer("north", each(:down, :status(503)))
    _ = start_command(arguments)
    wait(5s)
    set_peer("north", :ok)
    wait(5s)
    expect shown() == "north outage, south unknown?"
  })
}

// ## Time

fn healthy_at(observed_at: Moment) -> Reading {
  :stuck(Observation { power_out: false, observed_at })
}

test "--freshness decides whether an observation confirms a status" {
  freshness = each(1m, 20m)
  (margin, expected) = each((1s, "north outage"), (-1s, "north outage?"))
  with_services(() => {
    observed_at = Clock.now() - freshness + margin
    Peers.set_reading("north", :stuck(Observation { power_out: true, observed_at }))
    worker = start_command("{arguments} --freshness {freshness}")
    wait(15s)
    expect shown() == "{expected}, south unknown?"
    expect worker.stderr().contains("stale") == (margin < 0s)
  })
}

test "--freshness decides whether two observations restore service" {
  freshness = each(1m, 20m)
  (margin, expected) = each((1s, "north in_service"), (-1s, "north outage?"))
  with_services(() => {
    third_round = Clock.now() + 60s
    trouble = Observation { power_out: true, observed_at: Clock.now() - 1h }
    Peers.set_reading("north", :stuck(trouble))
    _ = start_command("{arguments} --freshness {freshness}")
    wait(15s)

    Peers.set_reading("north", healthy_at(third_round - freshness + margin))
    expect after_next_round() == "north outage?, south in_service"
    Peers.set_reading("north", :on)
    expect after_next_round() == "{expected}, south in_service"
  })
}

test "an observation that goes stale while the round waits for a hung feed restores nothing" {
  (margin, expected) = each((1s, "north in_service"), (-1s, "north outage?"))
  with_services(() => {
    third_round_closes = Clock.now() + 70s
    trouble = Observation { power_out: true, observed_at: Clock.now() - 1h }
    Peers.set_reading("north", :stuck(trouble))
    set_peer("south", :stall)
    _ = start_worker()

    Peers.set_reading("north", healthy_at(third_round_closes - 5m + margin))
    expect after_next_round() == "north outage?, south unknown?"
    Peers.set_reading("north", :on)
    expect after_next_round() == "{expected}, south unknown?"
  })
}

test "an outage is published after the worker's clock is set back" {
  with_services(() => {
    Peers.set_reading("north", :on)
    _ = start_worker()
    expect after_next_round() == "north in_service, south in_service"

    Peers.set_reading("north", :stuck(Observation { power_out: true, observed_at: Clock.now() }))
    move_clock(-2h)
    expect after_next_round().starts_with("north outage?,")
  })
}

test "rounds start at each --interval, and close at --deadline" {
  (interval, deadline) = each((7s, 3s), (50s, 25s))
  with_services(() => {
    set_peer("south", :stall)
    set_peer("north", :slow(deadline - 1s))
    started = Clock.now()
    _ = start_command("{arguments} --interval {interval} --deadline {deadline}")
    wait(interval * 3)

    expect Peers.received.size == 3 and shown() == "north outage, south unknown?"
    for round, sent in Peers.received {
      expect 0s <= sent.issued_at - (started + interval * round + deadline) < 500ms
    }
  })
}

test "the publisher has --deadline too" {
  deadline = each(3s, 15s)
  with_services(() => {
    set_peer("publisher", :stall)
    worker = start_command("{arguments} --deadline {deadline}")
    wait(deadline - 500ms)
    expect worker.stderr() == ""
    wait(1s)
    expect worker.stderr().contains("may not have been published")
  })
}

// ## Publishing

test "polling goes on while the publisher is away" {
  with_services(() => {
    set_peer("publisher", each(:stall, :down, :status(401)))
    worker = start_worker()
    expect after_next_round() == "nothing"
    expect worker.stderr().contains("may not have been published")

    set_peer("publisher", :ok)
    expect after_next_round() == "north outage, south in_service"
  })
}

test "a publisher that keeps failing is still retried in every round" {
  with_services(() => {
    set_peer("publisher", :status(each(429, 503)))
    _ = start_command("{arguments} --interval 600ms --deadline 300ms")
    wait(29.9s)  // A budget for retries would have run out by now.
    for _ in 0..20 {
      since = checkpoint()
      wait(600ms)
      expect since.outgoing_calls("PUT /notice").size >= 2
    }
  })
}

test "a slow publisher is left to answer until the deadline" {
  with_services(() => {
    set_peer("publisher", :slow(14s))
    worker = start_command("{arguments} --deadline 15s")
    wait(29s)
    expect Peers.received.size == 1 and worker.stderr().starts_with("published notice")
  })
}

test "retries that arrive after a newer notice don't replace it" {
  with_services(() => {
    set_peer("publisher", :late(40s))
    _ = start_worker()
    set_peer("publisher", :ok)
    wait(40s)

    last = Peers.received.last() else panic("notices arrived")
    expect last.sequence < Peers.received[0].sequence
    expect shown() == "north outage, south in_service"
  })
}

// ## Stopping

test "a signal stops the worker at once, whatever it's waiting for" {
  signal = each(unix.SignalKind.term, unix.SignalKind.int)
  (peer, response) = each(
    ("north", PeerResponse.ok),
    ("north", PeerResponse.stall),
    ("north", PeerResponse.status(503)),
    ("publisher", PeerResponse.stall),
    ("publisher", PeerResponse.status(503)),
  )
  with_services(() => {
    set_peer(peer, response)
    worker = start_command(arguments)
    wait(2s)

    since = checkpoint()
    worker.signal(signal)
    expect worker.wait_for_exit(200ms) == 0
    expect since.outgoing_calls("").is_empty()
  })
}

test "a round that's stopped isn't published, but its trouble is remembered" {
  with_services(() => {
    set_peer("south", :stall)
    worker = start_command(arguments)
    wait(2s)
    worker.signal(:term)
    expect worker.wait_for_exit(200ms) == 0 and shown() == "nothing"
    expect worker.stderr() == ""  // A feed isn't blamed for a call that we canceled.

    set_peer("north", :down)
    _ = start_worker()
    expect shown() == "north outage?, south unknown?"
  })
}

test "a save that hangs holds up a stop for only 3 seconds" {
  with_services(() => {
    set_peer("south", :stall)
    worker = start_command(arguments)
    wait(2s)
    set_disk_fault(:slow(1m))
    worker.signal(:term)
    expect worker.wait_for_exit(2.9s) is none
    expect worker.wait_for_exit(200ms) == 143 and shown() == "nothing"
  })
}

// ## Restarting

test "after a power cut, old good service still doesn't clear an outage" {
  with_services(() => {
    before_trouble = Clock.now() - 1m
    _ = start_worker()
    power_loss()

    Peers.set_reading("north", :stuck(Observation {
      power_out: false,
      observed_at: before_trouble,
    }))

    _ = start_worker()
    expect shown() == "north outage?, south in_service"
    Peers.set_reading("north", :stuck(Observation {
      power_out: false,
      observed_at: before_trouble + 1s,
    }))

    expect after_next_round() == "north outage?, south in_service"
  })
}

test "a restart with the clock set back still numbers its notices upward" {
  with_services(() => {
    start_worker().signal(:kill)
    move_clock(-1h)
    _ = start_worker()
    expect Peers.received.size == 2 and Peers.received[1].sequence > Peers.received[0].sequence
  })
}

test "a worker that has lost its state can publish, and claims no good service" {
  with_services(() => {
    start_worker().signal(:kill)
    remove_file("saved/state")
    Peers.set_reading("north", :on)
    _ = start_worker()
    expect shown() == "north unknown?, south unknown?"
  })
}

test "nothing is published while the state can't be saved, and trouble isn't forgotten" {
  with_services(() => {
    Peers.set_reading("north", :on)
    worker = start_worker()
    set_disk_fault(:full)
    Peers.set_reading("north", :out)
    wait(30s)
    expect Peers.received.size == 1 and worker.stderr().contains("can't save the state")

    set_disk_fault(:ok)
    Peers.set_reading("north", :on)
    expect after_next_round() == "north outage?, south in_service"
  })
}

test "a damaged state is reported, and left as it is" {
  damaged = each("", "not a state")
  with_services(() => {
    start_worker().signal(:kill)
    write_file("saved/state", damaged)
    run = run_command(arguments)
    expect run.exit_code == 1 and run.stderr.contains("damaged")
    expect read_file("saved/state") == damaged
  })
}

test "of two workers that start at once on one folder, only one runs" {
  with_services(() => {
    workers = [start_command(arguments), start_command(arguments)]
    wait(15s)
    refused = workers.filter(worker => worker.exit_code() is not none)
    expect refused.size == 1 and refused[0].exit_code() == 1
    expect refused[0].stderr().contains("another worker") and Peers.received.size == 1
  })
}

// ## Crew reports

fn report_command(region: Str, word: Str, at: Moment, by: Str = "Marisol") -> Text {
  "report {arguments} {region} {word} --at {at} --by {by}"
}

fn tell_desk(region: Str, word: Str) {
  expect run_command(report_command(region, word, Clock.now())).exit_code == 0
}

// The listing in brief: the mark after each report, or - if it has none.
fn marks() -> Text {
  run = run_command("reports saved")
  expect run.exit_code == 0
  run.stdout.lines().map(line => Text(line.cut('(').1?.trim_suffix(")") else "-")).join(" ")
}

test "crews take a region whose feed has died through an outage" {
  with_services(() => {
    since = checkpoint()
    set_peer("south", :stall)
    _ = start_worker()
    tell_desk("south", "out")
    expect after_next_round() == "north outage, south outage?"
    tell_desk("south", "on")
    expect after_next_round() == "north outage, south outage?"
    expect after_next_round() == "north outage, south outage?"
    tell_desk("south", "on")
    expect after_next_round() == "north outage, south in_service?"

    sent = since.outgoing_calls("PUT /notice")
    expect sent.count(call => call.contains(`"source":"crew"`)) == 4
    expect not sent.any(call => call.contains("Marisol"))
  })
}

test "a report that's made while a round waits for its feeds is in that round's notice" {
  with_services(() => {
    set_peer("south", :stall)
    _ = start_command(arguments)
    wait(9s)
    tell_desk("south", "out")
    wait(1.5s)
    expect shown() == "north outage, south outage?"
  })
}

test "a healthy feed doesn't clear a hold, even after a power cut" {
  with_services(() => {
    _ = start_worker()
    expect after_next_round() == "north outage, south in_service"
    tell_desk("south", "out")
    for _ in 0..3 { expect after_next_round() == "north outage, south outage?" }

    power_loss()
    _ = start_worker()
    for _ in 0..3 { expect after_next_round() == "north outage, south outage?" }

    tell_desk("south", "on")
    expect after_next_round() == "north outage, south in_service"
  })
}

test "crews restore a region whose feed repeats a mistyped year, and a restart doesn't undo that" {
  observed_at = time.parse("2072-01-06T15:00:00Z") else panic("this is RFC 3339")
  with_services(() => {
    Peers.set_reading("north", :stuck(Observation { power_out: true, observed_at }))
    worker = start_worker()
    tell_desk("north", "on")
    wait(61m)
    for expected in ["outage?", "in_service?", "in_service?"] {
      tell_desk("north", "on")
      expect after_next_round() == "north {expected}, south in_service"
    }

    worker.signal(:kill)
    _ = start_worker()
    expect shown() == "north in_service?, south in_service"
    Peers.set_reading("north", :out)
    expect after_next_round() == "north outage, south in_service"
  })
}

test "a worker that can't read the reports logs that, keeps its holds and publishes" {
  with_services(() => {
    worker = start_worker()
    tell_desk("south", "out")
    expect after_next_round() == "north outage, south outage?"
    tell_desk("south", "on")
    whole = read_file_bytes("saved/reports") else panic("reports were recorded")
    write_file("saved/reports", "damaged")
    for _ in 0..2 { expect after_next_round() == "north outage, south outage?" }
    expect worker.stderr().count("can't read the crew reports") == 2 and Peers.received.size == 4

    worker.signal(:kill)
    _ = start_worker()
    expect shown() == "north outage, south outage?" and Peers.received.size == 5

    write_file("saved/reports", whole)
    expect after_next_round() == "north outage, south in_service"
  })
}

test "a hold outlasts the loss of either file, and the next report is still taken in" {
  lost = each("saved/state", "saved/reports")
  with_services(() => {
    first = start_worker()
    tell_desk("south", "out")
    wait(30s)
    first.signal(:kill)
    remove_file(lost)

    _ = start_worker()
    expect after_next_round() == "north outage, south outage?"
    tell_desk("south", "on")
    expect after_next_round() == "north outage, south in_service"
  })
}

test "the latest report holds its region, and at equal times out and then the lower number" {
  takes_each_at_once = each(false, true)
  with_services(() => {
    worker = start_worker()
    at = Clock.now()
    told = [("on", at, "Ann"), ("out", at, "Bo"), ("out", at, "Cy"), ("out", at - 1s, "Di")]
    for (word, seen_at, by) in told {
      expect run_command(report_command("south", word, seen_at, by)).exit_code == 0
      if takes_each_at_once { wait(30s) }
    }

    wait(30s)
    tell_desk("north", "out")
    expect marks() == "- holding - - waiting"
    wait(30s)
    tell_desk("south", "on")
    expect marks() == "- holding - - holding waiting"
    wait(30s)
    worker.signal(:kill)
    expect marks() == "- - - - holding -"
  })
}

test "a report waits until a worker that lists its region has started" {
  with_services(() => {
    first = start_worker()
    write_file("regions.json", regions_file([("north", "north"), ("east", "south")]))
    tell_desk("east", "out")
    tell_desk("north", "out")
    expect after_next_round() == "north outage, south in_service" and marks() == "waiting holding"

    first.signal(:kill)
    _ = start_worker()
    expect shown() == "north outage, east outage?" and marks() == "holding holding"
  })
}

test "a report is waiting until the round that took it in has been saved" {
  is_killed = each(false, true)
  with_services(() => {
    worker = start_worker()
    tell_desk("south", "out")
    set_disk_fault(:full)
    wait(30s)
    set_disk_fault(:ok)
    expect marks() == "waiting" and Peers.received.size == 1

    if is_killed {
      worker.signal(:kill)
      _ = start_worker()
    }

    expect after_next_round() == "north outage, south outage?" and marks() == "holding"
  })
}

test "a round that's stopped takes the reports in too" {
  with_services(() => {
    set_peer("south", :stall)
    worker = start_command(arguments)
    wait(2s)
    tell_desk("south", "out")
    worker.signal(:term)
    expect worker.wait_for_exit(200ms) == 0 and worker.stderr() == "" and marks() == "holding"
  })
}

// ## Withdrawals

fn withdraw(number: Int) { expect run_command("withdraw saved {number}").exit_code == 0 }

test "the round after a withdrawal is back to what the feed shows, unless that has gone stale" {
  (response, hold, south) = each(
    (PeerResponse.ok, 10m, "in_service"),
    (PeerResponse.down, 3m, "in_service?"),
    (PeerResponse.down, 10m, "unknown?"),
  )
  is_restarted = each(false, true)
  with_services(() => {
    _ = start_worker()
    expect after_next_round() == "north outage, south in_service"
    set_peer("south", response)
    tell_desk("south", "out")
    tell_desk("north", "out")
    wait(hold)
    expect shown() == "north outage, south outage?"

    withdraw(1)
    expect marks() == "withdrawn holding"
    if is_restarted {
      power_loss()
      _ = start_worker()
    } else {
      wait(30s)
    }

    expect shown() == "north outage, south {south}" and marks() == "withdrawn holding"
  })
}

test "a withdrawal doesn't let good service that has gone stale clear the feed's outage" {
  is_restarted = each(false, true)
  with_services(() => {
    worker = start_worker()
    outage = Peers.shown?.regions.first()?.as_of
    tell_desk("north", "out")
    Peers.set_reading("north", :on)
    wait(60s)
    set_peer("north", :down)
    wait(6m)

    withdraw(1)
    if is_restarted {
      worker.signal(:kill)
      _ = start_worker()
    }

    expect after_next_round() == "north outage?, south in_service"
    expect Peers.shown?.regions.first()?.as_of == outage

    set_peer("north", :ok)
    expect after_next_round() == "north outage?, south in_service"
    expect after_next_round() == "north in_service, south in_service"
  })
}

test "a report that's withdrawn while it waits affects no notice, even if it's entered again" {
  is_taken_but_unsaved = each(false, true)
  with_services(() => {
    _ = start_worker()
    expect after_next_round() == "north outage, south in_service"
    set_peer("south", :down)
    mistake = report_command("south", "out", Clock.now())
    expect run_command(mistake).exit_code == 0
    if is_taken_but_unsaved {
      set_disk_fault(:full)
      wait(30s)
      set_disk_fault(:ok)
    }

    expect marks() == "waiting"
    withdraw(1)
    expect after_next_round() == "north outage, south in_service?"
    expect run_command(mistake).exit_code == 0
    expect after_next_round() == "north outage, south in_service?" and marks() == "withdrawn"
  })
}

test "a region is held until the last of its outs is withdrawn" {
  with_services(() => {
    _ = start_worker()
    at = Clock.now()
    for (seen_at, by) in [(at - 1s, "Ann"), (at, "Bo"), (at, "Cy")] {
      expect run_command(report_command("south", "out", seen_at, by)).exit_code == 0
    }

    expect after_next_round() == "north outage, south outage?" and marks() == "- holding -"
    withdraw(2)
    expect after_next_round() == "north outage, south outage?" and marks() == "- withdrawn holding"
    withdraw(3)
    expect after_next_round() == "north outage, south outage?"
    expect marks() == "holding withdrawn withdrawn"
    withdraw(1)
    expect after_next_round() == "north outage, south in_service"
  })
}

test "a withdrawal outlasts the loss of either file, or damage to the reports" {
  lost: Str? = each("saved/state", "saved/reports", none)
  with_services(() => {
    first = start_worker()
    tell_desk("south", "out")
    wait(30s)
    withdraw(1)
    wait(30s)
    first.signal(:kill)
    if lost is some(file) { remove_file(file) } else { write_file("saved/reports", "damaged") }

    _ = start_worker()
    expect after_next_round() == "north outage, south in_service"
  })
}

test "a withdrawal leaves the hold of a report whose file was lost" {
  with_services(() => {
    _ = start_worker()
    tell_desk("south", "out")
    wait(30s)
    remove_file("saved/reports")
    tell_desk("south", "out")
    wait(30s)
    withdraw(1)
    for _ in 0..3 { expect after_next_round() == "north outage, south outage?" }
  })
}

// ## Faults

// The feed reports trouble, and from then on only good service from just before it, as a replica
// that has fallen behind would. Meanwhile the worker is killed and started again.
fn play_lagging_feed(running: HostProcess) {
  trouble_at = Clock.now()
  Peers.set_reading("north", :stuck(Observation { power_out: true, observed_at: trouble_at }))
  wait(30s)
  running.signal(:kill)

  for age in [2s, 1s] {
    earlier = Observation { power_out: false, observed_at: trouble_at - age }
    Peers.set_reading("north", :stuck(earlier))
    worker = start_worker()
    wait(30s)
    worker.signal(:kill)
  }
}

test "whatever fails, old good service never takes back a published outage" {
  set_time_limit(120s)
  with_services(() => {
    Peers.set_reading("north", :on)
    first = start_worker()
    expect after_next_round() == "north in_service, south in_service"

    simulate(() => play_lagging_feed(first))

    last = start_worker()
    _ = after_next_round()
    expect last.exit_code() is none

    north = Peers.received.sorted_by(sent => sent.sequence).map(sent => sent.regions[0].status)
    if north.find(:outage) is some(began) { expect north[began..].all(status => status == :outage) }

    // Once the faults are over, the notice is current again.
    Peers.set_reading("north", :on)
    wait(60s)
    expect shown() == "north in_service, south in_service"
  })
}

test "whatever fails, no printed report is lost, and the feed never clears its hold" {
  set_time_limit(120s)
  with_services(() => {
    first = start_worker()
    expect after_next_round() == "north outage, south in_service"

    at = Clock.now()
    runs = simulate(() => {
      wait(15s)  // The commands run at once, just as a round begins.
      finished =
        tasks.map(["Ann", "Bo", "Ann"], by => run_command(report_command("south", "out", at, by)))
      wait(45s)
      finished
    })

    first.signal(:kill)
    power_loss()
    _ = start_worker()
    wait(60s)

    listed = run_command("reports saved").stdout
    for run in runs {
      expect listed.contains(run.stdout.trim_end()) and (run.exit_code != 0 or run.stdout != "")
    }

    expect listed.count("Ann") <= 1 and listed.count("Bo") <= 1
    if listed != "" {
      expect marks() is "holding" | "holding -" and shown() == "north outage, south outage?"
    }

    south = Peers.received.sorted_by(sent => sent.sequence).map(sent => sent.regions[1].status)
    if south.find(:outage) is some(began) { expect south[began..].all(status => status == :outage) }
  })
}

test "whatever fails, no printed withdrawal is lost, and none lifts another report's hold" {
  set_time_limit(120s)
  with_services(() => {
    Peers.set_reading("north", :on)
    first = start_worker()
    for region in ["south", "north", "north"] { tell_desk(region, "out") }
    expect after_next_round() == "north outage?, south outage?"

    runs = simulate(() => {
      wait(15s)  // The commands run at once, just as a round begins.
      finished = tasks.map([1, 3, 1], number => run_command("withdraw saved {number}"))
      wait(45s)
      finished
    })

    first.signal(:kill)
    power_loss()
    _ = start_worker()
    wait(60s)

    listed = run_command("reports saved").stdout
    for run in runs {
      expect listed.contains(run.stdout) and (run.exit_code != 0 or run.stdout != "")
    }

    south = if marks().starts_with("withdrawn") { "in_service" } else { "outage?" }
    expect shown() == "north outage?, south {south}"

    notices = Peers.received.sorted_by(sent => sent.sequence)
    expect notices[1..].all(sent => sent.regions[0].status == :outage)
    if notices.find_where(sent => sent.regions[1].status == :in_service) is some(ended) {
      expect notices[ended..].all(sent => sent.regions[1].status == :in_service)
    }
  })
}

test "a report isn't taken in again after a power cut" {
  with_services(() => {
    _ = start_worker()
    trouble = Observation { power_out: true, observed_at: Clock.now() - 1s }
    tell_desk("north", "on")
    Peers.set_reading("north", :stuck(trouble))  // This is heard after the report, and undoes it.
    wait(30s)
    power_loss()

    Peers.set_reading("north", :on)
    _ = start_worker()
    expect shown() == "north outage?, south in_service"
  })
}

test "a command that's frozen at any step holds up neither a notice nor a stop" {
  operation = each(1..=40)
  kind = each("report", "withdraw", "reports")
  with_services(() => {
    start_worker().signal(:kill)
    tell_desk("south", "out")
    if kind == "withdraw" { tell_desk("north", "out") }
    command: Text = match kind {
      "report" => report_command("north", "out", Clock.now())
      "withdraw" => "withdraw saved 2"
      else => "reports saved"
    }

    (run, frozen) = sim.pause_at_file_operation(
      operation,
      1m,
      () => run_command(command),
      _ => {
        worker = start_command(arguments)
        wait(1s)
        expect shown() == "north outage, south outage?"
        worker.signal(:term)
        expect worker.wait_for_exit(200ms) == 0
      },
    )

    expect run.exit_code == 0
    if operation == 40 { expect frozen is none }  // So no operation was left out.
  })
}

// ## Starting

test "a bad setting is refused before any call" {
  (option, message) = each(
    ("--deadline 0s", "above zero"),
    ("--deadline 16s", "twice --deadline"),
    ("--freshness 59s", "twice --interval"),
    ("PUBLISHER_URL=nowhere", "PUBLISHER_URL"),
  )
  with_services(() => {
    run = run_command(
      if option.starts_with("--") { "{arguments} {option}" } else { "{option} {arguments}" }
    )
    expect run.exit_code == 2 and run.stderr.contains(message) and Peers.received.is_empty()
  })
}

test "the options are checked before the publisher's settings" {
  (options, message) = each(
    ("--deadline 16s", "--interval has to be at least twice --deadline (see --help)"),
    ("--deadline 15s", "PUBLISHER_URL: it isn't set"),
  )
  file = regions_file([("north", "north")])
  scenarios.run(main, autostart: false, files: [("regions.json", file)], () => {
    run = run_command("{arguments} {options}")
    expect run.exit_code == 2 and run.stdout == "" and run.stderr == "outage-notice: {message}\n"
  })
}

test "a bad list of regions is refused" {
  (regions, message) = each(
    (`[]`, "no regions"),
    (`[{"name": "a"}]`, "feed"),
    (`[{"name": " ", "feed": "https://a.example"}]`, "blank"),
    (`[{"name": "a", "feed": "ftp://a.example"}]`, "isn't an http"),
    (
      `[{"name": "a", "feed": "https://a.example"}, {"name": "a", "feed": "https://b.example"}]`,
      "twice",
    ),
  )
  with_services(() => {
    write_file("regions.json", regions)
    run = run_command(arguments)
    expect run.exit_code == 2 and run.stderr.contains(message)
  })
}

test "the worker needs both of its operands" {
  with_services(() => {
    run = run_command(each("", "regions.json"))
    expect run.exit_code == 2 and run.stderr.contains("REGIONS STATE")
  })
}

test "only the regions file needs ./ if it has a command's name" {
  name = each("report", "reports", "withdraw")
  with_services(() => {
    write_file(name, regions_file([("north", "north")]))
    _ = start_command("./{name} {if name == "report" { "reports" } else { "report" }}")
    wait(15s)
    expect shown() == "north outage"
  })
}
