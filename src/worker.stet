// The rounds: ask every feed, read the crew reports, decide, save, and publish.
import error
import tasks
import ./config { FeedList }
import ./crew { Reports }
import ./feed { Feed }
import ./notice { Answer, Notice }
import ./publisher { Publisher }
import ./region
import ./report_file
import ./state { State }
import ./state_folder { StateFolder }

pub data Worker {
  feeds: FeedList,
  publisher: Publisher,
  interval: Duration,
  deadline: Duration,
  freshness: Duration,
}

// What came of asking one feed. If it gave no observation, `failure` is why.
data Outcome { answer: Answer, failure: error.Error? }

// What came of reading the crew reports. If they couldn't be read, there are none.
data CrewOutcome { reports: Reports, failure: error.Error? }

// Runs a round in each interval, until it's canceled. Rounds never overlap.
pub fn Worker.run(self, folder: StateFolder, edit state: State) {
  loop {
    next_round = Clock.monotonic() + @interval
    @run_round(folder, edit state)
    if tasks.sleep(max(next_round - Clock.monotonic(), 0s)) is not :woke { return }
  }
}

fn Worker.run_round(self, folder: StateFolder, edit state: State) {
  // A notice goes out only once the state behind it has been saved. Otherwise a restart could take
  // back a published outage, or use a number twice.
  claim before Publisher.publish(_, _, _) { StateFolder.save returned _ }
  claim before State.close_round(_, _, _, _) { StateFolder.save never called }

  // What's saved and published is what the round decided.
  claim before StateFolder.save(_, saved) {
    last State.close_round returned decided
      and saved.last_sequence == decided.sequence
      and every entry in decided.regions { saved.evidence(entry.name).status() == entry.status }
  }

  claim before Publisher.publish(_, sent, _) {
    last State.close_round returned decided and decided == sent
  }

  // Whatever a round does, it puts no region in service on stale good service.
  claim before StateFolder.save(_, saved) {
    last State.close_round returned decided and every name: Text {
      if saved.evidence(name).status() == :in_service {
        (old state).evidence(name).status() == :in_service
          or saved.evidence(name).is_freshly_confirmed(decided.issued_at, @freshness)
      }
    }
  }

  // A round has one answer for each listed region, in the list's order.
  claim before State.close_round(_, answers, _, _) {
    answers.size == @feeds.all.size
      and every i, feed in @feeds.all { answers[i].region == feed.region }
  }

  // It takes in those answers just as they came.
  claim before State.close_round(_, answers, _, _) {
    last Worker.ask_all returned outcomes and answers == outcomes.map(outcome => outcome.answer)
  }

  // What's recent is judged by a time that's read once the feeds are done.
  claim before State.close_round(_, _, now, _) {
    Worker.ask_all called and after Worker.ask_all(_) returned _ { Clock.now returned now }
  }

  // The reports that stand are taken in first, for just the listed regions, by that same time.
  claim before State.close_round(_, _, now, _) { State.take_in(now: now) called }
  claim before State.take_in(_, reports, listed, _, _) {
    State.close_round never called
      and (last read_reports returned from_crews and reports == from_crews.reports.standing())
      and every name: Text {
        listed.has(name) == @feeds.all.any(feed => feed.region == name)
      }
  }

  // Before that, the round acts on every withdrawal that was read.
  claim before State.take_in(_, _, _, _, _) { State.withdraw called }
  claim before State.withdraw(_, withdrawn, _, _) {
    last read_reports returned from_crews and withdrawn == from_crews.reports.withdrawn
  }

  // Writing to the log takes time, and there may be a line for every feed, so those come last.
  claim before StateFolder.save(_, _) { Log.line never called }
  claim before Publisher.publish(_, _, _) { Log.line never called }

  outcomes = @ask_all()
  from_crews = read_reports(folder)
  now = Clock.now()
  listed = Set.of(@feeds.all.map(feed => feed.region))
  state.withdraw(from_crews.reports.withdrawn, now, @freshness)
  state.take_in(from_crews.reports.standing(), listed, now, @freshness)
  issued = state.close_round(outcomes.map(outcome => outcome.answer), now, @freshness)
  @save_and_publish(folder, state, issued)
  if from_crews.failure is some(e) { Log.line("can't read the crew reports: {e}") }
  @log_problems(outcomes, issued.issued_at)
}

// The feeds share one deadline. With one each, the round would run over by as long as it takes to
// start all the calls.
fn Worker.ask_all(self) -> List<Outcome> {
  claim result.size == @feeds.all.size
  claim every i, feed in @feeds.all { result[i].answer.region == feed.region }

  tasks.limit_waits(@deadline, () => tasks.map(@feeds.all, feed => ask(feed)))
}

fn ask(feed: Feed) -> Outcome {
  // The answer is just what this feed said. A failure is never taken for an observation.
  claim result.answer.region == feed.region
  claim every Feed.ask(_) returned seen { result.answer.seen == seen }
  claim if result.answer.seen is some(seen) {
    any Feed.ask(asked) returned heard { identical(asked, feed) and heard == seen }
  }

  seen = feed.ask() catch e {
    return Outcome { answer: Answer { region: feed.region, seen: none }, failure: e }
  }

  Outcome { answer: Answer { region: feed.region, seen }, failure: none }
}

fn read_reports(folder: StateFolder) -> CrewOutcome {
  claim every report_file.load(_) returned loaded { result.reports == loaded }

  // A round that's stopped still saves what the feeds said, and the reports come before that.
  reports = as_cleanup(() => report_file.load(folder.path)) catch e {
    return CrewOutcome { reports: Reports.new(), failure: error.other("{e}") }
  }

  CrewOutcome { reports, failure: none }
}

fn Worker.save_and_publish(self, folder: StateFolder, state: State, issued: Notice) {
  // If we're stopping, trouble that was heard in this round still has to be remembered.
  as_cleanup(() => folder.save(state)) catch e {
    return Log.line("can't save the state, so nothing is published: {e}")
  }

  if not tasks.is_canceled() { @publish(issued) }
}

// A notice that doesn't get through is dropped, since the next round has a newer one.
fn Worker.publish(self, issued: Notice) {
  @publisher.publish(issued, @deadline) catch e {
    return Log.line("notice {issued.sequence} may not have been published: {e}")
  }

  unconfirmed = issued.regions.count(entry => not entry.confirmed)
  Log.line("published notice {issued.sequence}: {issued.status.name}, {unconfirmed} unconfirmed")
}

fn Worker.log_problems(self, outcomes: [Outcome], closed_at: Moment) {
  for outcome in outcomes {
    if not tasks.yield_now() { return }

    name = outcome.answer.region
    if outcome.failure is some(e) { Log.line("no answer from {name}: {e}") }
    if outcome.answer.seen is some(seen)
        and not region.is_recent(seen.observed_at, closed_at, @freshness) {
      Log.line("the report from {name} is stale or in the future: {seen.observed_at}")
    }
  }
}
