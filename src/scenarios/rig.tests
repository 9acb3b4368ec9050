// The tests in this folder run the real main against these fake services, on a simulated network,
// disk and clock.
import json
import server/scenarios {
  FakeResponse, HostProcess, PeerRequest, Peers, peer_address, run_command, start_command, wait,
}
import ../main as program
import ../notice { Notice }
import ../region { Observation }
import ../samples { on_at, out_at }

// ## The fake services

// What a feed reports. `out` and `on` are observed at the moment that it's asked.
pub type Reading = out | on | stuck(Observation) | redirect(path: Text)

pub shared type Services {
  pub readings: Map<Text, Reading> = Map.of_pairs([("north", :out), ("south", :on)]),
  // Every notice that reached the publisher, in order of arrival, and the one that it shows.
  pub received: List<Notice> = [],
  pub shown: Notice? = none,
}

pub Services is Peers {
  fn respond(edit self, request: PeerRequest) -> FakeResponse {
    if request.peer == "publisher" { @take_notice(request) } else { @report(request) }
  }
}

fn Services.report(self, request: PeerRequest) -> FakeResponse {
  expect request.route == ["GET", "status"] and request.header("authorization") is none
  seen = match @readings.get(request.peer) else panic("every feed has a reading") {
    :out => out_at(request.at)
    :on => on_at(request.at)
    :stuck(observation) => observation
    :redirect(path) => return FakeResponse { status: 302, headers: [("location", path)] }
  }

  FakeResponse { body: json.encode(seen) }
}

fn Services.take_notice(edit self, request: PeerRequest) -> FakeResponse {
  expect request.route == ["PUT", "notice"]
  expect request.header("authorization") == "Bearer placeholder-token"
  sent = json.try_decode<Notice>(request.body) else panic("a notice can be read")

  // Ordering by number only works if a number always stands for the same notice.
  expect @received.all(other => other.sequence != sent.sequence or other == sent)
  @received.push(sent)

  if @shown is some(shown) and shown.sequence > sent.sequence {
    return FakeResponse { status: 409 }
  }

  @shown = sent
  FakeResponse { status: 204 }
}

pub fn Services.set_reading(edit self, region: Str, reading: Reading) {
  @readings[region] = reading
}

with Peers = Services {}

// ## Running the worker

// Each region has a name, and the name of the fake that's its feed.
pub fn regions_file(regions: [(Text, Text)]) -> Text {
  objects = regions.map(((name, peer)) => {
    json.object().put("name", name).put("feed", "{peer_address(peer)}/status").finish()
  })

  "[{objects.join(",")}]"
}

pub fn with_services(story: fn()) {
  variables: [Str] = [
    "PUBLISHER_URL={peer_address("publisher")}/notice",
    "PUBLISHER_TOKEN=placeholder-token",
  ]
  file = regions_file([("north", "north"), ("south", "south")])
  scenarios.run(
    program.main,
    autostart: false,
    settings: variables,
    files: [("regions.json", file)],
    story,
  )
}

pub const arguments = "regions.json saved"

// Returns once the first round is over, halfway to the second. So does each `wait(30s)` after it.
pub fn start_worker() -> HostProcess {
  worker = start_command(arguments)
  wait(15s)
  worker
}

// The public notice in brief, with ? after each region that's unconfirmed.
pub fn shown() -> Text {
  current = Peers.shown else return "nothing"
  current.regions
    .map(entry => "{entry.name} {entry.status.name}{if entry.confirmed { "" } else { "?" }}")
    .join(", ")
}

pub fn after_next_round() -> Text {
  wait(30s)
  shown()
}

// ## The desk

pub fn report_command(region: Str, word: Str, at: Moment, by: Str = "Marisol") -> Text {
  "report {arguments} {region} {word} --at {at} --by {by}"
}

pub fn tell_desk(region: Str, word: Str) {
  expect run_command(report_command(region, word, Clock.now())).exit_code == 0
}

// The listing in brief: the mark after each report, or - if it has none.
pub fn marks() -> Text {
  run = run_command("reports saved")
  expect run.exit_code == 0
  run.stdout.lines().map(line => Text(line.cut('(').1?.trim_suffix(")") else "-")).join(" ")
}
