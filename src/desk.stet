// The desk's commands. Each returns its exit code.
import error
import io
import time
import ./config { Witness }
import ./crew { Recorded, Refusal, Report, Reports }
import ./exit
import ./report_file
import ./state { State }
import ./state_folder

pub fn report(folder: Path, region: Str, word: Str, witness: Witness) -> u8 {
  claim never uses Http

  // A line is printed only for a report that has been stored, and has the number that it was given.
  claim before Console.print(line) {
    any report_file.record(_, stored) returned recorded {
      recorded.report == stored and line == receipt(recorded)
    }
  }

  // What's refused isn't recorded.
  claim if result == 2 { report_file.record never called }

  entered = read_report(region, word, witness) catch e { return exit.refused("{e}") }
  recorded = report_file.record(folder, entered) catch e { return exit.failed("{e}") }
  Console.print(receipt(recorded))
  0
}

fn read_report(region: Str, word: Str, witness: Witness) -> Report {
  if not config.load_feeds().all.any(feed => feed.region == region) {
    fail error.other("the regions file doesn't list {region}")
  }

  Report.parse(region, word, witness.at, witness.by, Clock.now())
}

pub fn withdraw(folder: Path, typed_number: Str) -> u8 {
  claim never uses Http

  // A line is printed only once the withdrawal has been stored.
  claim before Console.print(line) {
    any report_file.withdraw(_, number) returned recorded {
      typed_number.to_int() == number and line == receipt(recorded)
    }
  }

  number = typed_number.to_int() else return refuse(typed_number, :unknown_number)
  recorded = report_file.withdraw(folder, number) catch e {
    return match e {
      Refusal(refusal) => refuse(typed_number, refusal)
      else => exit.failed("{e}")
    }
  }

  Console.print(receipt(recorded))
  0
}

fn refuse(number: Str, refusal: Refusal) -> u8 {
  exit.refused("can't withdraw {number}: {refusal.message}")
}

pub fn list(folder: Path) -> u8 {
  claim never uses files except [files.read, io.sync]

  // Loading the reports syncs the folder, so the state that was read before that is durable too.
  saved = state_folder.last_saved(folder) catch e { return exit.failed("{e}") }
  reports = report_file.load(folder) catch e { return exit.failed("{e}") }
  for line in listing(reports, saved) { Console.print(line) }
  0
}

// ## The lines that they print

// A line ends with at most one of these.
type Mark = withdrawn | waiting | holding

// `report` and `withdraw` don't read the state, so they can't tell what's waiting or holding.
fn receipt(recorded: Recorded) -> Text {
  marked_line(recorded, if recorded.is_withdrawn { :withdrawn } else { none })
}

fn listing(reports: Reports, saved: State) -> List<Text> {
  // Several crews may have seen the trouble that holds a region. The first to be recorded holds it.
  var held = Set<Text>(), lines = List<Text>()
  for index, entered in reports.all {
    recorded = reports.numbered(index + 1)
    mark: Mark? = if recorded.is_withdrawn {
      :withdrawn
    } else if not saved.has_taken(entered) {
      :waiting
    } else if saved.evidence(entered.region).is_held_by(entered.seen) and held.add(entered.region) {
      :holding
    } else {
      none
    }

    lines.push(marked_line(recorded, mark))
  }

  lines
}

fn marked_line(recorded: Recorded, mark: Mark?) -> Text {
  entered = recorded.report
  word = if entered.seen.power_out { "out" } else { "on" }
  at = time.format(entered.seen.observed_at)
  line = "{recorded.number}: {entered.region} {word} at {at} by {entered.by}"
  if mark is some(shown) { "{line} ({shown.name})" } else { line }
}
