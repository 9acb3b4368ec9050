// Trouble that's dated too far ahead, as with a mistyped year, is moved to a date that will pass.
part of region

// How far ahead the date on a report of trouble is believed. Without a limit, one mistyped year
// would hold an outage for ever. It's generous, so that a feed whose clock runs fast still has its
// reports compared in the order that it made them.
pub const max_trouble_lead = 1h

// Trouble that was dated `from`, which was too far ahead, and now counts as dated `to`.
pub data Move { from: Moment, to: Moment }

pub Move is Bytes

// Moves any trouble that's later than `latest` to that time.
fn Evidence.with_trouble_by(self, latest: Moment) -> Evidence {
  Evidence {
    ..self,
    last_trouble: @last_trouble.map(at => min(at, latest)),
    possible_trouble: @possible_trouble.map(at => min(at, latest)),
    last_move: @last_move_by(latest),
  }
}

fn Evidence.last_move_by(self, latest: Moment) -> Move? {
  trouble = @last_trouble else return @last_move
  if trouble <= latest { return @last_move }

  // The same trouble is moved again if the clock is set back.
  from = if @last_move is some(last) and last.to == trouble { last.from } else { trouble }
  Move { from, to: latest }
}

// Whether a feed is giving the trouble that was moved once more, while it's still too far ahead.
fn Evidence.repeats_moved_date(self, seen: Observation, source: Source, now: Moment) -> Bool {
  source == :feed
    and seen.power_out
    and @last_move?.from == seen.observed_at
    and seen.observed_at - now > max_trouble_lead
}

// Returns an Evidence that has heard nothing, but would recognize the same moved trouble.
pub fn Evidence.with_only_move(self) -> Evidence {
  Evidence { ..Evidence.new(), last_move: @last_move }
}
