// How the program says what went wrong. Each function logs one line, and returns the exit code.
import io

pub const program_name: Literal = "outage-notice"

// For something that was typed or set wrongly.
pub fn refused(reason: LogLine) -> u8 { report(2, reason) }

// For a state folder that can't be used.
pub fn failed(reason: LogLine) -> u8 { report(1, reason) }

fn report(code: u8, reason: LogLine) -> u8 { io.report(code, "{program_name}: {reason}") }
