// outage-notice REGIONS STATE
//
// Polls each region's outage feed, and keeps one combined notice current at a publishing service.
import cli
import client
import io
import ./config { Options }
import ./publisher { Publisher }
import ./state_folder { StateFolder }
import ./worker { Worker }

fn configure(options: Options) -> Worker {
  Worker {
    feeds: config.load_feeds(),
    publisher: Publisher.from_env(),
    interval: options.interval,
    deadline: options.deadline,
    freshness: options.freshness,
  }
}

fn main() -> u8 {
  options = cli.read<Options>("outage-notice") catch e { return cli.report(e) }
  worker = configure(options) catch e { return io.report(2, "outage-notice: {e}") }
  folder = StateFolder.open(options.state.path()) catch e {
    return io.report(1, "outage-notice: {e}")
  }

  var state = folder.load() catch e { return io.report(1, "outage-notice: {e}") }

  // The worker logs a failure once for each round, and the client would log every attempt.
  with Http = client.new_pool(quiet: true) { worker.run(folder, edit state) }
  0
}
