// The desk's commands. Each returns its exit code.
import error
import io
import ./config { Witness }
import ./crew { Report }
import ./report_file

pub fn report(folder: Path, region: Str, word: Str, witness: Witness) -> u8 {
  // A line is printed only for a report that has been stored, and has the number that it was given.
  claim before Console.print(line) {
    any report_file.record(_, stored) returned number { line == stored.line(number) }
  }

  // What's refused isn't recorded.
  claim if result == 2 { report_file.record never called }

  entered = read_report(region, word, witness) catch e { return io.report(2, "outage-notice: {e}") }
  number = report_file.record(folder, entered) catch e { return io.report(1, "outage-notice: {e}") }
  Console.print(entered.line(number))
  0
}

fn read_report(region: Str, word: Str, witness: Witness) -> Report {
  if not config.load_feeds().all.any(feed => feed.region == region) {
    fail error.other("the regions file doesn't list {region}")
  }

  Report.parse(region, word, witness.at, witness.by, Clock.now())
}
