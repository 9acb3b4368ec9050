// What crews tell the desk, and the numbered list in which it's recorded.
import bytes { Bytes }
import error
import time
import ./region { Observation }

// Two reports are the same one if they have the same region, word, moment and name.
pub data Report { region: Text, seen: Observation, by: Text }

pub Report is Bytes

// Reads a report as the desk typed it, at the time `now`.
pub fn Report.parse(region_name: Str, word: Str, at: Str, by: Str, now: Moment) -> Report {
  claim if succeeds {
    result.region == region_name
      and result.by == by
      and word == (if result.seen.power_out { "out" } else { "on" })
      and time.parse(at) == result.seen.observed_at
  }

  // No hold is dated so far ahead that a true `on` couldn't lift it.
  claim if succeeds {
    Moment.epoch() <= result.seen.observed_at and result.seen.observed_at - now <= 10s
  }

  if word is not "out" | "on" {
    fail error.other("the word has to be out or on, and not {word}")
  }

  if by.is_blank() { fail error.other("--by can't be blank") }
  if by.chars.any(char => char.is_unsafe_to_print()) {
    fail error.other("--by can't have control characters")
  }

  observed_at = time.parse(at)
    else fail error.other("--at has to be an RFC 3339 time, such as 2025-12-20T08:00:00Z")
  if observed_at < Moment.epoch() { fail error.other("--at is before 1970") }
  if observed_at - now > region.max_clock_skew {
    fail error.other("--at is over {region.max_clock_skew} ahead of the clock")
  }

  Report { region: region_name, seen: Observation { power_out: word == "out", observed_at }, by }
}

// A report as it stands in the record.
pub data Recorded { number: Int, report: Report, is_withdrawn: Bool }

// Why a report can't be withdrawn.
pub table Refusal | message: LogLine {
  unknown_number  | "no report has that number"
  not_an_outage   | "it says on, and only an out can be withdrawn"
}

pub type Reports {
  // Every report, in the order of recording. A report's number is its position, counting from 1.
  pub readonly all: List<Report> = [],
  pub readonly withdrawn: Set<Report> = Set(),
}

pub Reports is Bytes { is_saved = true }

pub fn Reports.new() -> Reports { Reports {} }

// Adds the report unless it's here already, and returns its number.
pub fn Reports.record(edit self, report: Report) -> Int {
  claim 1 <= result <= @all.size and @all[result - 1] == report

  // No report is lost, renumbered or recorded twice.
  claim @all == if (old @all).has(report) { old @all } else { old @all + [report] }

  // Entering a withdrawn report again doesn't bring it back.
  claim identical(@withdrawn, old @withdrawn)

  if @all.find(report) is some(index) { return index + 1 }
  @all.push(report)
  @all.size
}

pub fn Reports.withdraw(edit self, number: Int) {
  // Any `out` can be withdrawn, and nothing else. Every report keeps its number.
  claim succeeds == (1 <= number <= @all.size and @all[number - 1].seen.power_out)
  claim @all == old @all

  // Only that report is withdrawn, and no withdrawal is undone.
  claim every other: Report {
    @withdrawn.has(other) == ((old @withdrawn).has(other) or succeeds and other == @all[number - 1])
  }

  if not (1 <= number <= @all.size) { fail Refusal.unknown_number }
  report = @all[number - 1]
  if not report.seen.power_out { fail Refusal.not_an_outage }
  @withdrawn.add(report)
}

pub fn Reports.numbered(self, number: Int) -> Recorded {
  require 1 <= number <= @all.size

  report = @all[number - 1]
  Recorded { number, report, is_withdrawn: @withdrawn.has(report) }
}

// The reports that haven't been withdrawn.
pub fn Reports.standing(self) -> List<Report> {
  claim every report: Report {
    result.has(report) == (@all.has(report) and not @withdrawn.has(report))
  }

  @all.filter(report => not @withdrawn.has(report))
}
