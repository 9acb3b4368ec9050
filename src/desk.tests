// These tests run the desk's commands with no worker. Those with one are in scenarios/.
import codec
import sim
import server/scenarios {
  CommandResult, check_all_or_nothing, check_concurrent, move_clock, power_loss, read_file_bytes,
  run_command, write_file,
}
import ./main as program

with scenarios

const regions = `[{"name": "North", "feed": "http://127.0.0.1:9/north"},`
  + ` {"name": "Bay Road", "feed": "http://127.0.0.1:9/bay"}]`

// There are no publisher settings, and no service answers.
fn at_desk(story: fn()) {
  scenarios.run(
    program.main,
    autostart: false,
    files: [("regions.json", regions), ("data/keep", "")],
    () => {
      move_clock(Moment.from_seconds(1_800_000_000) - Clock.now())  // 2027-01-15T08:00:00Z
      story()
    },
  )
}

const record = "report regions.json data"
const north_out = "{record} North out --at 2025-12-20T08:00:00Z --by 'Unit 7'"
const north_line = "1: North out at 2025-12-20T08:00:00.000Z by Unit 7"

fn printed(line: Str) -> CommandResult { CommandResult { stdout: "{line}\n" } }

fn expect_failure(command: Str, exit_code: Int, message: Str) {
  run = run_command(command)
  expect run.exit_code == exit_code and run.stdout == "" and run.stderr.contains(message)
}

test "reports are numbered as they're recorded, and a repeat prints the original's line" {
  at_desk(() => {
    expect run_command(north_out) == printed(north_line)
    expect run_command(
      "{record} 'Bay Road' on --at 2025-12-19T21:45:30.25-05:00 --by 'Zoë, line crew'"
    ) == printed("2: Bay Road on at 2025-12-20T02:45:30.250Z by Zoë, line crew")
    expect run_command("{record} North out --at 2025-12-20T09:00:00+01:00 --by 'Unit 7'")
      == printed(north_line)
    expect_failure("{record} north out --at 2025-12-20T08:10:00Z --by 'Unit 7'", 2, "north")
    expect_failure("{record} North on --at 2999-12-20T08:20:00Z --by 'Unit 7'", 2, "--at")
    expect run_command("{record} North out --at 2025-12-20T08:00:00Z --by 'Unit 9'")
      == printed("3: North out at 2025-12-20T08:00:00.000Z by Unit 9")
    expect run_command("reports data") == printed("""
      1: North out at 2025-12-20T08:00:00.000Z by Unit 7 (waiting)
      2: Bay Road on at 2025-12-20T02:45:30.250Z by Zoë, line crew (waiting)
      3: North out at 2025-12-20T08:00:00.000Z by Unit 9 (waiting)
      """)
  })
}

test "reports are listed as they were entered, whatever their times, and a mistyped year is refused" {
  told = [
    ("on", "08:01:40", "Unit 7"),
    ("on", "08:01:45", "Unit 9"),
    ("on", "08:00:40", "Unit 3"),
    ("out", "08:00:50", "Unit 3"),
  ]
  at_desk(() => {
    write_file("regions.json", regions.replace("http://127.0.0.1:9/bay", "https://127.0.0.1:9/bay"))
    for index, (word, at, by) in told {
      expect run_command("{record} North {word} --at 2025-12-21T{at}Z --by '{by}'")
        == printed("{index + 1}: North {word} at 2025-12-21T{at}.000Z by {by}")
    }

    expect_failure("{record} North out --at 2072-01-06T15:00:00Z --by 'Unit 7'", 2, "--at")
    expect run_command("withdraw data 4")
      == printed("4: North out at 2025-12-21T08:00:50.000Z by Unit 3 (withdrawn)")
    expect run_command("reports data") == printed("""
      1: North on at 2025-12-21T08:01:40.000Z by Unit 7 (waiting)
      2: North on at 2025-12-21T08:01:45.000Z by Unit 9 (waiting)
      3: North on at 2025-12-21T08:00:40.000Z by Unit 3 (waiting)
      4: North out at 2025-12-21T08:00:50.000Z by Unit 3 (withdrawn)
      """)
  })
}

test "a time is printed in UTC, with six digits if it needs them" {
  at_desk(() => {
    expect run_command(
      "{record} 'Bay Road' out --at 2025-12-22T01:30:00.000250+05:30 --by 'Unit 4'"
    ) == printed("1: Bay Road out at 2025-12-21T20:00:00.000250Z by Unit 4")
    expect_failure("{record} North off --at 2025-12-22T08:00:00Z --by 'Unit 4'", 2, "off")
    expect_failure("{record} North out --at 2025-12-22T08:00:00Z --by ' '", 2, "--by")
  })
}

test "another region, word or moment makes another report" {
  (region, word, at) = each(
    ("Bay Road", "out", "2025-12-20T08:00:00.000Z"),
    ("North", "on", "2025-12-20T08:00:00.000Z"),
    ("North", "out", "2025-12-20T08:00:00.000001Z"),
    ("North", "out", "1970-01-01T00:00:00.000Z"),
    ("North", "out", "2027-01-15T08:00:10.000Z"),
  )
  at_desk(() => {
    expect run_command(north_out) == printed(north_line)
    expect run_command("{record} '{region}' {word} --at {at} --by 'Unit 7'")
      == printed("2: {region} {word} at {at} by Unit 7")
  })
}

test "a bad report is refused, and the message says what's at fault" {
  at = "--at 2025-12-20T08:00:00Z"
  (arguments, message) = each(
    ("'North ' out {at} --by Ann", "North "),
    ("North off {at} --by Ann", "off"),
    ("North OUT {at} --by Ann", "OUT"),
    ("North out {at}", "--by"),
    ("North out {at} --by ''", "--by"),
    ("North out {at} --by ' \u{a0}'", "--by"),
    ("North out {at} --by 'Ann\n2: North on'", "--by"),
    ("North out {at} --by 'Ann\u{7f}'", "--by"),
    ("North out {at} --by 'Ann\u{9b}'", "--by"),
    ("North out --by Ann", "--at"),
    ("North out --at 2025-12-20T08:00:00 --by Ann", "--at"),
    ("North out --at 2025-02-30T08:00:00Z --by Ann", "--at"),
    ("North out --at 1969-12-31T23:59:59.9999999Z --by Ann", "--at"),
    ("North out --at 1970-01-01T00:00:00+01:00 --by Ann", "--at"),
    ("North out --at 2027-01-15T08:00:10.1Z --by Ann", "--at"),
  )
  at_desk(() => {
    expect_failure("{record} {arguments}", 2, message)
    expect read_file_bytes("data/reports") is none
  })
}

test "a regions file that the worker would refuse records nothing" {
  (contents, message) = each(
    ("[", "regions.json"),
    (regions.replace("Bay Road", "North"), "twice"),
    (regions.replace("http://127.0.0.1:9/bay", "nowhere"), "Bay Road"),
  )
  at_desk(() => {
    write_file("regions.json", contents)
    expect_failure(north_out, 2, message)
    expect read_file_bytes("data/reports") is none
  })
}

test "a mistyped state folder isn't created" {
  folder = each("dtaa", "data/keep")
  at_desk(() => {
    for _ in 0..2 {
      expect_failure(north_out.replace("data", folder), 1, folder)
      expect_failure("withdraw {folder} 1", 1, folder)
      expect_failure("reports {folder}", 1, folder)
    }
  })
}

test "damaged reports are left as they are" {
  at_desk(() => {
    _ = run_command(north_out)
    whole = read_file_bytes("data/reports") else panic("a report was recorded")
    for size in 0..whole.size {
      write_file("data/reports", whole[..size])
      expect_failure(north_out, 1, "damaged")
      expect_failure("withdraw data 1", 1, "damaged")
      expect_failure("reports data", 1, "damaged")
      expect read_file_bytes("data/reports") == whole[..size]
    }
  })
}

test "a folder with no reports lists nothing" {
  at_desk(() => { expect run_command("reports data") == CommandResult {} })
}

test "with a damaged state, reports are still recorded, but their marks aren't guessed" {
  at_desk(() => {
    write_file("data/state", "not a state")
    expect run_command(north_out) == printed(north_line)
    expect_failure("reports data", 1, "damaged")
    expect run_command("withdraw data 1") == printed(north_withdrawn)
  })
}

test "a report from the start of 1970 is recorded, even beside a damaged state" {
  at_desk(() => {
    write_file("data/state", "not a state")
    expect run_command("{record} North out --at 1970-01-01T00:00:00Z --by 'Unit 4'")
      == printed("1: North out at 1970-01-01T00:00:00.000Z by Unit 4")
    expect_failure("reports data", 1, "damaged")
  })
}

test "a failure is one line, which begins with the program's name" {
  no_folder = `"dtaa": no such file or folder`
  (command, exit_code, message) = each(
    (north_out.replace("North", "north"), 2, "the regions file doesn't list north"),
    (north_out.replace("data", "dtaa"), 1, no_folder),
    (Text("withdraw data 'no 1'"), 2, `can't withdraw "no 1": no report has that number`),
    (Text("withdraw dtaa 1"), 1, no_folder),
    (Text("reports dtaa"), 1, no_folder),
  )
  at_desk(() => {
    expect run_command(command) == CommandResult { exit_code, stderr: "outage-notice: {message}\n" }
  })
}

// ## Withdrawals

const north_withdrawn = "{north_line} (withdrawn)"

test "a withdrawal is final, and the report keeps its number" {
  at_desk(() => {
    expect run_command(north_out) == printed(north_line)
    expect run_command("withdraw data 1") == printed(north_withdrawn)
    expect run_command("{record} North out --at 2025-12-20T09:00:00+01:00 --by 'Unit 7'")
      == printed(north_withdrawn)
    expect run_command("{record} 'Bay Road' on --at 2025-12-20T08:05:00Z --by 'Unit 9'")
      == printed("2: Bay Road on at 2025-12-20T08:05:00.000Z by Unit 9")
    expect_failure("withdraw data 2", 2, "2")
    expect_failure("withdraw data 3", 2, "3")
    expect run_command("withdraw data 1") == printed(north_withdrawn)
    expect run_command("reports data") == printed("""
      1: North out at 2025-12-20T08:00:00.000Z by Unit 7 (withdrawn)
      2: Bay Road on at 2025-12-20T08:05:00.000Z by Unit 9 (waiting)
      """)
  })
}

test "a number that isn't an out's is refused by name, and changes nothing" {
  number = each("2", "3", "0", "-1", "1.0", "one", "-9223372036854775808", "99999999999999999999")
  at_desk(() => {
    expect_failure("withdraw data {number}", 2, number)
    expect read_file_bytes("data/reports") is none

    _ = run_command(north_out)
    _ = run_command(bay_on)
    before = read_file_bytes("data/reports")
    expect_failure("withdraw data {number}", 2, number)
    expect read_file_bytes("data/reports") == before
  })
}

test "a report that the release before withdrawals recorded can be withdrawn" {
  saved = "81e158a1032f96bf9867fd82e73360961e00e0a4945d46060146556e69742037454e6f727468"
  at_desk(() => {
    write_file("data/reports", codec.from_hex(saved) else panic("this is hex"))
    expect run_command("withdraw data 1") == printed(north_withdrawn)
  })
}

// ## Faults

const bay_on = "{record} 'Bay Road' on --at 2025-12-20T09:00:00Z --by Zoë"

test "a report is recorded whole or not at all, and outlasts a power cut once it's printed" {
  is_first = each(true, false)
  at_desk(() => {
    if not is_first { _ = run_command(bay_on) }
    check_all_or_nothing(north_out, reads: ["reports data"])
  })
}

test "two commands at once act as if one came first" {
  second = each(north_out, bay_on, "reports data")
  at_desk(() => check_concurrent(north_out, second, reads: ["reports data"]))
}

test "a killed command's report outlasts a power cut, once another command has printed it" {
  operation = each(1..=40)
  next = each(north_out, "reports data")
  at_desk(() => {
    (_, killed) = sim.pause_at_file_operation(
      operation,
      1m,
      () => run_command(north_out),
      caller => sim.kill(caller),
    )
    if operation == 40 { expect killed is none }  // So no operation was left out.

    was_printed = run_command(next).stdout.starts_with(north_line)
    power_loss()
    expect run_command("reports data").stdout
      == if was_printed { "{north_line} (waiting)\n" } else { "" }
  })
}

test "a withdrawal is recorded whole or not at all, and outlasts a power cut once it's printed" {
  at_desk(() => {
    _ = run_command(north_out)
    check_all_or_nothing("withdraw data 1", reads: ["reports data"])
  })
}

test "a withdrawal and another command at once act as if one came first" {
  second = each("withdraw data 1", "withdraw data 2", north_out, bay_on, "reports data")
  at_desk(() => {
    _ = run_command(north_out)
    _ = run_command(north_out.replace("Unit 7", "Unit 9"))
    check_concurrent("withdraw data 1", second, reads: ["reports data"])
  })
}

test "a killed command's withdrawal outlasts a power cut, once another command has printed it" {
  operation = each(1..=40)
  next = each("withdraw data 1", north_out, "reports data")
  at_desk(() => {
    _ = run_command(north_out)
    (_, killed) = sim.pause_at_file_operation(
      operation,
      1m,
      () => run_command("withdraw data 1"),
      caller => sim.kill(caller),
    )
    if operation == 40 { expect killed is none }  // So no operation was left out.

    was_printed = run_command(next) == printed(north_withdrawn)
    power_loss()
    expect run_command("reports data")
      == printed(if was_printed { north_withdrawn } else { "{north_line} (waiting)" })
  })
}
