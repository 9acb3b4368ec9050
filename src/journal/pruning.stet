// Which of a feed's answers a journal keeps, so that it grows with the crew reports and not with
// the rounds. It prunes only the answers since its last step, so no crew report lies among them.
//
// What must survive. A withdrawal changes the evidence from which these answers are heard again,
// and nobody knows yet what that start will be. From any start, those that are kept have to give
// - the same trouble as all of them would, apart from which mistyped date is moved, and when,
// - never more good service, and
// - the same good service too, unless their dates went back and forth or most were nearly stale.
//
// Why this is enough. Evidence keeps little: the latest trouble, two confirmations and a moved
// date. So an answer can matter in only three ways, and it's dropped only if it matters in none.
// 1. It ends up in the evidence. `trial_starts` shows that, by hearing the answers without it.
// 2. It acts on something that the start has and the trials may not. `Role` lists how it can.
// 3. It keeps two other answers from pairing up. `parts_good_service` finds those.
//
// The first two need only a few answers. The third can need any number, so `pruned` has a limit,
// and past that it gives up good service and never trouble.
//
// This is an argument and not a proof. journal.tests compares a journal with a model that keeps
// every answer. If Evidence comes to keep something more, it may need another trial or role.
part of journal

// Only a feed whose dates go back and forth can need more answers than this.
const max_answers = 12

// Returns the answers that have to be kept. `before` is the evidence that they were heard from.
fn pruned(take answers: List<Heard>, before: Evidence) -> List<Heard> {
  needed = needed_answers(answers, before)
  if needed.size <= max_answers { return needed }
  needed_answers(without_doubtful_service(needed), before)
}

fn needed_answers(take answers: List<Heard>, before: Evidence) -> List<Heard> {
  trials = trial_starts(answers, before).map(start => (start, after_answers(start, answers)))
  with_role = Role.all.filter_map(role => role.find_in(answers))

  // Going backwards leaves the positions that are still to be tried as they were.
  for index in reverse 0..answers.size {
    if with_role.has(index) or parts_good_service(answers, index) { continue }

    others = answers[..index] + answers[index + 1..]
    if trials.all(((start, end)) => after_answers(start, others) == end) { answers = others }
  }

  answers
}

// ## 1. Answers that end up in the evidence

fn trial_starts(answers: [Heard], before: Evidence) -> List<Evidence> {
  // If nothing is withdrawn, the start stays as it is. At the other extreme, no hold or trouble is
  // left to outweigh the answers.
  var starts: List<Evidence> = [before, Evidence.new()]

  // From a blank start, a mistyped date outweighs the answers after it. They do count from one that
  // has already moved that date.
  starts.push_unique(after_answers(before, answers).with_only_move())
  starts
}

// ## 2. Answers that act on the start

// At most one answer is kept for each of these.
type Role =
  // It may pair up with the start's confirmation. Being recent, it also moves the start's trouble,
  // if that's too far ahead.
  | first_confirmation
  // It may pair up in the first one's place, if the start has that same observation.
  | second_confirmation
  // It moves the start's trouble too, and may come before any confirmation.
  | first_recent_trouble
  // It may outdate the start's trouble, and so become the source.
  | latest_trouble
  // It does that in the latest one's place, if that has a mistyped date which the start ignores.
  | latest_believable_trouble
  // After the clock is set back, it ends confirmations that are now ahead, however old it is.
  | last_heard_trouble

// Returns the position of the answer that has this role. With no trouble of their kind, the two
// `latest` roles fall to the answer with the latest date.
fn Role.find_in(self, answers: [Heard]) -> Int? {
  match self {
    :first_confirmation => answers.find_where(answer => answer.was_confirmation())
    :second_confirmation => {
      first = try answers.first_where(answer => answer.was_confirmation())
      answers.find_where(answer => answer.was_confirmation() and answer.seen != first.seen)
    }
    :first_recent_trouble =>
      answers.find_where(answer => answer.seen.power_out and answer.was_recent())
    :latest_trouble =>
      answers.find_max_by(answer => (answer.seen.power_out, answer.seen.observed_at))
    :latest_believable_trouble => answers.find_max_by(
      answer => (answer.believable_trouble() is not none, answer.seen.observed_at)
    )
    :last_heard_trouble => answers.find_last_where(answer => answer.seen.power_out)
  }
}

// ## 3. Answers that keep others apart

// Whether the answer is new trouble, which keeps the good service after it from pairing up with any
// before it. Without it, such a pair could outweigh the next trouble.
fn parts_good_service(answers: [Heard], index: Int) -> Bool {
  require 0 <= index < answers.size

  trouble = answers[index].believable_trouble() else return false
  is_new = find_trouble_since(answers[..index], trouble) is none
  if not is_new { return false }

  rest = answers[index + 1..]
  next = find_trouble_since(rest, trouble) else return false
  has_service_after(rest[..next], rest[next].seen.observed_at)
}

fn find_trouble_since(answers: [Heard], since: Moment) -> Int? {
  answers.find_where(answer => answer.believable_trouble() is some(at) and at >= since)
}

fn has_service_after(answers: [Heard], at: Moment) -> Bool {
  answers.any(answer => answer.was_confirmation() and answer.seen.observed_at > at)
}

// Drops a feed's good service that's followed by older trouble. That errs towards an outage, and
// leaves no answer for `parts_good_service` to keep. An older journal's history has crew reports
// too, so each run of answers between them is judged by itself.
fn without_doubtful_service(history: [Heard]) -> List<Heard> {
  var kept = List<Heard>()
  for run in history.chunks_by(heard => heard.source()) {
    for index, heard in run {
      is_doubtful = heard.source() == :feed
        and not heard.seen.power_out
        and run[index..].any(
          later => later.seen.power_out and later.seen.observed_at < heard.seen.observed_at
        )
      if not is_doubtful { kept.push(heard) }
    }
  }

  kept
}
