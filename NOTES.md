# Notes

## Rules that must always hold
1. Only two separate healthy observations put a region in service, from crew or feed. Both have to
   be recent, and later than the last report of trouble that hasn't been withdrawn. Those of the
   same moment count once, whoever made them, and new trouble starts the count over. So old good
   service never clears an outage, even after a restart or through a withdrawal.
2. A mistyped date never hides real trouble that follows it.
3. A hold lasts as long as the crew reports that remain call for it. Neither a feed, a restart nor
   the withdrawal of another report lifts it.
4. Withdrawing a report changes no other region.
5. A report or a withdrawal whose line was printed is never lost, through kills, power cuts, failed
   saves and many commands at once. A report is taken in exactly once, or never if it's withdrawn
   first.
6. Every notice lists every region. One whose feed missed the deadline is marked as unconfirmed,
   and has its last known status, unless crew reports have changed it.
7. No hung feed or connection, slow or frozen command, or log that nobody reads holds the notice
   past the deadline. Nor does a hung feed keep another from being heard.
8. When told to stop, the worker cancels its calls and exits promptly, whatever a connection or a
   command is doing.
9. A retried publication never replaces a newer one.
10. Crew names are never published.

## Other rules
**Observations**
- A region that was never seen to be out needs two confirmations too. It's `unknown` until then, and
  with an empty state folder that's so even if the public notice showed an outage.
- Trouble is new if its date is later than the last trouble's. Fetching the same or older trouble
  again doesn't start the count over.
- New trouble is an outage however stale it is, unless the region is in service and both of its
  latest confirmations are later. Those are the latest by date, so older good service never weakens
  them.
- An observation that's dated over 10 seconds ahead isn't recent. Good service then doesn't count,
  but trouble does.
- Once the clock has been set back, confirmations that are now over 10 seconds ahead outweigh no
  trouble, new or old. Any report of trouble is then an outage, and starts the count over.
- Observations are judged to be recent when the round closes. A status that was reached then doesn't
  expire, and only becomes unconfirmed, even if the publisher first gets it in a later round.

**Crew reports**
- An `out` that's the latest crew report holds its region however stale it is, even if the region
  has two later confirmations. One that's older than an `on` already taken in is ordinary trouble.
- The `on` that lifts a hold can be the first of the two confirmations. The second can be good
  service that was heard during the hold, if it's heard again after it. So one `on` and a feed that
  repeats itself can restore a region in the round that lifts its hold.
- Good service that didn't count, such as a feed's during a hold, has no say in `source`.
- A report's time is kept to the microsecond, and printed with six digits if it needs them.
- A crew's name is kept exactly as it's given. Line separators, marks that change the direction of
  text and bytes that aren't UTF-8 count as control characters.
- A `report` or `withdraw` that's killed or exits with 1 may still have been recorded. Running it
  again is safe.
- Those two commands take turns to write, so one that's frozen in its turn keeps the next waiting
  until it goes on or is killed. The next says so after 10 seconds. The worker and `reports` never
  wait for a turn.
- `(holding)` goes by the saved state. So it stays while the worker is stopped or doesn't list the
  region, and after a withdrawal it passes to an earlier `out` only once a round has been saved.

**Withdrawals**
- A number that isn't a whole number is refused like one that no report has.
- The next round acts on a withdrawal even if the worker doesn't list the region.
- A region counts as having been in service only if that was its status as a round closed.
- An `unknown` that a withdrawal leaves stays so if the feed repeats trouble that's over, or gives
  older trouble. Later trouble is an outage, even if it's older than the stale confirmations.
- If only one of the two confirmations has gone stale, the other still counts towards restoration.
- An outage that a remaining report's hold began stays an outage, even if its `as_of` is that of
  later trouble which was over before the hold.

**Calls**
- All of a round's feeds share one deadline, which counts from the round's start. A call that hangs
  is left open until then, so that a slow service still gets through.
- Any failure of a feed is retried, including a 4xx, a redirect and a body that can't be read or is
  too large. A stale observation is an answer, and isn't retried in that round.
- A publication is retried after a 408, 429, 500, 502, 503, 504 or a broken connection. If it hasn't
  got through by its deadline, it's dropped for the next round's notice.
- Retries wait 250 ms at first, doubling up to 2 s, less some jitter, or longer if Retry-After asks.

**Rounds and the state**
- Every round publishes, even if nothing changed. But no notice goes out while the state can't be
  saved. The worker logs that, and tries again in the next round.
- A round that's stopped saves what it heard and took in, and publishes nothing. If that save hangs,
  the signal ends the worker after 3 seconds.
- A round's missing and stale answers, and any failure to read the crew reports, are logged after
  its notice is sent. If the log's pipe isn't being read, up to 1 MB of lines wait for it, and later
  ones are dropped and counted. Those that are still waiting at a stop are lost.
- A notice's number is the time in milliseconds, or one more than the last if that's greater. If the
  publisher holds a higher one, each notice gets a 409, which is logged, until our clock passes it.
- Regions are remembered by their exact names, even while they're left out of the regions file. The
  worker reads that file only at the start.
