// outage-notice REGIONS STATE
// outage-notice report REGIONS STATE REGION out|on --at TIME --by NAME
// outage-notice withdraw STATE NUMBER
// outage-notice reports STATE
//
// Polls each region's outage feed, and keeps one combined notice current at a publishing service.
must only panic explicitly

import cli
import client
import exec
import net
import serving
import sockets
import web
import ./config { Options }
import ./desk
import ./exit
import ./publisher { Publisher }
import ./state { State }
import ./state_folder { StateFolder }
import ./worker { Worker }

// After a signal only a save is left to do. If the disk hangs, the signal ends the program.
const stop_grace = 3s

// Every round goes by the freshness limit on the command line.
claim before State.close_round(_, _, _, freshness) {
  any cli.read<Options>(_, _, _, _, _) returned options { freshness == options.freshness }
}

claim before State.take_in(_, _, _, _, freshness) {
  any cli.read<Options>(_, _, _, _, _) returned options { freshness == options.freshness }
}

claim before State.withdraw(_, _, _, freshness) {
  any cli.read<Options>(_, _, _, _, _) returned options { freshness == options.freshness }
}

// Only a round saves or publishes, so its claims cover every notice.
claim never uses Publisher.publish except [Worker.run_round]
claim never uses StateFolder.save except [Worker.run_round]

// No call waits on a connection that was left idle, which a firewall may have forgotten.
claim never uses Http except [web.Client.request]

claim before web.Client.request(api, _, _) {
  api.network is some(network) and network.reuse == :never
}

// Nor does a call give up on connecting while it still has time, as far as the client allows.
claim before web.Client.request(api, _, _) {
  api.network is some(network) and api.timeout is some(limit) and network.connect_timeout >= limit
}

fn configure(options: Options) -> Worker {
  feeds = config.load_feeds()
  config.check_open_file_limit(feeds.all)
  Worker {
    feeds,
    publisher: Publisher.from_env(),
    interval: options.interval,
    deadline: options.deadline,
    freshness: options.freshness,
  }
}

// Otherwise the exit would wait several seconds for any lines that the log's reader hasn't taken.
fn close_log() {
  if Exec.standard_stream(:error) is :ok(log) { Net.close(log.into_owner()) }
}

fn run_worker(options: Options) -> u8 {
  state_path = options.state?.path() else return cli.report(
    cli.invalid(exit.program_name, "too few arguments for REGIONS STATE: expected 2")
  )
  worker = configure(options) catch e { return exit.refused("{e}") }
  folder = StateFolder.open(state_path) catch e { return exit.failed("{e}") }

  var state = folder.load() catch e { return exit.failed("{e}") }

  // From here on, a log that isn't being read loses lines, and doesn't block the worker.
  _serving = serving.begin()

  // The worker logs a failure once for each round, and the client would log every attempt.
  with Http = client.new_pool(quiet: true) {
    _ = sockets.until_signal([:term, :int], stop_grace, () => worker.run(folder, edit state))
  }

  close_log()
  0
}

fn main() -> u8 {
  options = cli.read<Options>(exit.program_name) catch e { return cli.report(e) }
  match options.command {
    none => run_worker(options)
    // `config.load_feeds` has to get the regions operand for itself.
    some(:report(_regions, state, region, word, witness)) =>
      desk.report(state.path(), region, word, witness)
    some(:withdraw(state, number)) => desk.withdraw(state.path(), number)
    some(:reports(state)) => desk.list(state.path())
  }
}
