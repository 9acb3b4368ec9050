// The folder that keeps the state between runs, so that a restart forgets no outage.
import bytes
import error
import io
import ./state { State }

// Only one worker has a folder open at a time, since two would overwrite each other's evidence.
pub type StateFolder { pub readonly path: Path, file: Path, lock: io.Lock }

pub fn StateFolder.open(folder: Path) -> StateFolder {
  io.make_folders(folder)
  lock = io.lock("{folder}/", wait: 0s) catch io.Error { reason: :busy, .. } {
    fail error.other("another worker is using the state folder")
  }

  StateFolder { path: folder, file: "{folder}/state", lock }
}

pub fn StateFolder.load(self) -> State {
  // Only a missing file starts afresh. One that can't be read may hold an outage.
  claim if succeeds {
    io.read failed io.Error { reason: :missing, .. } or any io.read(path, _) returned contents {
      path == @file and bytes.try_decode<State>(contents) == result
    }
  }

  read_state(@file)
}

// Returns what was last saved, whether or not a worker has the folder open.
pub fn last_saved(folder: Path) -> State { read_state("{folder}/state") }

fn read_state(file: Path) -> State {
  saved = io.read(file) catch io.Error { reason: :missing, .. } { return State.new() }
  bytes.try_decode<State>(saved) else fail error.other("the saved state is damaged")
}

pub fn StateFolder.save(self, state: State) {
  claim if succeeds {
    any io.save(path, contents, durable) returned _ {
      path == @file and durable and bytes.spells(contents, state)
    }
  }

  io.save(@file, bytes.encode(state))
}

// A restart gets back exactly what was saved. If a time were rounded, the same observation could
// count a second time.
claim every state: State { bytes.try_decode<State>(bytes.encode(state)) == state }
