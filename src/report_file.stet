// The file of crew reports in the state folder. Only the desk's commands write it, and the worker
// never does, so the two share no lock.
import bytes
import error
import io
import ./crew { Recorded, Report, Reports }

pub fn record(folder: Path, report: Report) -> Recorded {
  update(folder, (edit reports) => {
    number = reports.record(report)
    reports.numbered(number)
  })
}

pub fn withdraw(folder: Path, number: Int) -> Recorded {
  update(folder, (edit reports) => {
    reports.withdraw(number)
    reports.numbered(number)
  })
}

// Returns what `change` did, once that would survive a power cut. Commands take turns at this.
fn update<E>(folder: Path, change: readonly fn(edit Reports) -> Recorded fails E) -> Recorded {
  check_folder(folder)

  // Whoever made the folder may not have synced its name.
  io.sync_parent(folder)

  var changed: Recorded? = none
  io.update("{folder}/reports", contents => {
    var reports = if contents is some(saved) { decode(saved) } else { Reports.new() }
    changed = change(edit reports)
    bytes.encode(reports)
  })

  changed else panic("an update that succeeds has called its function")
}

// Returns the reports, once they would survive a power cut. It never waits for a command, since a
// command replaces the whole file in one step.
pub fn load(folder: Path) -> Reports {
  // Only a missing file has no reports.
  claim if succeeds {
    io.read failed io.Error { reason: :missing, .. }
      or any io.read(_, _) returned contents { bytes.try_decode<Reports>(contents) == result }
  }

  check_folder(folder)
  file: Path = "{folder}/reports"

  // Reading a named pipe would hold up the notice for ever.
  if io.stat(file) is some(found) and found.kind is not :file { fail io.error(file, :not_file) }
  saved = io.read(file) catch io.Error { reason: :missing, .. } { return Reports.new() }

  // The command that wrote them may have been frozen or killed just before its own sync.
  io.sync("{folder}/")
  decode(saved)
}

fn check_folder(folder: Path) {
  found = io.stat(folder) else fail io.error(folder, :missing)
  if found.kind is not :folder { fail io.error(folder, :not_folder) }
}

fn decode(saved: [u8]) -> Reports {
  bytes.try_decode<Reports>(saved) else fail error.other("the saved reports are damaged")
}

// Each report reads back exactly. If its time were rounded, it could be recorded a second time.
claim every reports: Reports { bytes.try_decode<Reports>(bytes.encode(reports)) == reports }
