// The rounds: ask every feed, decide, save, and publish.
import tasks
import ./feed { Feed }
import ./notice { Answer, Notice }
import ./publisher { Publisher }
import ./region
import ./state { State }
import ./state_folder { StateFolder }

pub data Worker {
  feeds: List<Feed>,
  publisher: Publisher,
  interval: Duration,
  deadline: Duration,
  freshness: Duration,
}

// Runs a round in each interval, until it's canceled. Rounds never overlap.
pub fn Worker.run(self, folder: StateFolder, edit state: State) {
  loop {
    next_round = Clock.monotonic() + @interval
    @run_round(folder, edit state)
    if tasks.sleep(max(next_round - Clock.monotonic(), 0s)) is not :woke { return }
  }
}

fn Worker.run_round(self, folder: StateFolder, edit state: State) {
  // A notice goes out only once the state behind it has been saved. Otherwise a restart could take
  // back a published outage, or use a number twice.
  claim before Publisher.publish(_, _, _) { StateFolder.save returned _ }
  claim before State.close_round(_, _, _, _) { StateFolder.save never called }

  answers = @ask_all()
  issued = state.close_round(answers, Clock.now(), @freshness)

  // If we're stopping, trouble that was heard in this round still has to be remembered.
  as_cleanup(() => folder.save(state)) catch e {
    return Log.line("can't save the state, so nothing is published: {e}")
  }

  if not tasks.is_canceled() { @publish(issued) }
}

// The feeds share one deadline. With one each, the round would run over by as long as it takes to
// start all the calls.
fn Worker.ask_all(self) -> List<Answer> {
  tasks.limit_waits(@deadline, () => tasks.map(@feeds, feed => @ask(feed)))
}

fn Worker.ask(self, feed: Feed) -> Answer {
  seen = feed.ask() catch e {
    if tasks.cancel_reason() is none | some(:timed_out) {
      Log.line("no answer from {feed.region}: {e}")
    }

    return Answer { region: feed.region, seen: none }
  }

  if not region.is_recent(seen.observed_at, Clock.now(), @freshness) {
    Log.line("the report from {feed.region} is stale or in the future: {seen.observed_at}")
  }

  Answer { region: feed.region, seen }
}

// A notice that doesn't get through is dropped, since the next round has a newer one.
fn Worker.publish(self, issued: Notice) {
  @publisher.publish(issued, @deadline) catch e {
    return Log.line("notice {issued.sequence} may not have been published: {e}")
  }

  unconfirmed = issued.regions.count(entry => not entry.confirmed)
  Log.line("published notice {issued.sequence}: {issued.status.name}, {unconfirmed} unconfirmed")
}
