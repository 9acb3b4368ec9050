// The worker's command line and settings. The folder scenarios/ has the tests of what it does next.
import server/scenarios { Peers, run_command, start_command, wait, write_file }
import ./scenarios/rig { Services, arguments, regions_file, shown, with_services }

with scenarios
with Peers = Services {}

test "a bad setting is refused before any call" {
  (option, message) = each(
    ("--deadline 0s", "above zero"),
    ("--deadline 16s", "twice --deadline"),
    ("--freshness 59s", "twice --interval"),
    ("PUBLISHER_URL=nowhere", "PUBLISHER_URL"),
  )
  with_services(() => {
    run = run_command(
      if option.starts_with("--") { "{arguments} {option}" } else { "{option} {arguments}" }
    )
    expect run.exit_code == 2 and run.stderr.contains(message) and Peers.received.is_empty()
  })
}

test "the options are checked before the publisher's settings" {
  (options, message) = each(
    ("--deadline 16s", "--interval has to be at least twice --deadline (see --help)"),
    ("--deadline 15s", "PUBLISHER_URL: it isn't set"),
  )
  file = regions_file([("north", "north")])
  scenarios.run(main, autostart: false, files: [("regions.json", file)], () => {
    run = run_command("{arguments} {options}")
    expect run.exit_code == 2 and run.stdout == "" and run.stderr == "outage-notice: {message}\n"
  })
}

test "a bad list of regions is refused" {
  (regions, message) = each(
    (`[]`, "no regions"),
    (`[{"name": "a"}]`, "feed"),
    (`[{"name": " ", "feed": "https://a.example"}]`, "blank"),
    (`[{"name": "a", "feed": "ftp://a.example"}]`, "isn't an http"),
    (
      `[{"name": "a", "feed": "https://a.example"}, {"name": "a", "feed": "https://b.example"}]`,
      "twice",
    ),
  )
  with_services(() => {
    write_file("regions.json", regions)
    run = run_command(arguments)
    expect run.exit_code == 2 and run.stderr.contains(message)
  })
}

test "the worker needs both of its operands" {
  with_services(() => {
    run = run_command(each("", "regions.json"))
    expect run.exit_code == 2 and run.stderr.contains("REGIONS STATE")
  })
}

test "only the regions file needs ./ if it has a command's name" {
  name = each("report", "reports", "withdraw")
  with_services(() => {
    write_file(name, regions_file([("north", "north")]))
    _ = start_command("./{name} {if name == "report" { "reports" } else { "report" }}")
    wait(15s)
    expect shown() == "north outage"
  })
}
