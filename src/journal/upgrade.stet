// How a journal is saved, and how one of version 1 is read.
//
// Warning: the upgrade isn't frozen. It runs today's `Journal.add`, and so today's pruning and
// `Evidence.after`. A change to any of those also changes what an old state folder means, and
// `stet check` then refuses it as `old-bytes`. Accept that with `Journal:same` only once you're
// sure that old journals read as they should. state/older_releases.tests opens two of them.
part of journal

pub Journal is Bytes {
  version = 2

  fn upgrade(take old: JournalV1) -> Journal {
    _ = old.after_past  // Adding the rest again gives this.

    // Version 1 may have dropped trouble that parts good service, so that service can't be trusted.
    history = without_doubtful_service(old.past + old.answers)

    // It didn't keep what the notices said either, so that's worked out from what each round heard.
    var journal = Journal.new(old.start)
    for round in history.chunks_by(heard => heard.at) {
      for heard in round { journal.add(heard) }
      journal.close_round(journal.evidence().status())
    }

    journal
  }
}

type JournalV1 {
  start: Evidence,
  past: List<Heard> = [],
  after_past: Evidence,
  answers: List<Heard> = [],
}
  claim every answer in @answers { answer.source() == :feed }

pub JournalV1 is Bytes
