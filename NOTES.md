# Notes

## Rules that must always hold
1. An old report of good service never clears an outage or puts a region in service, even after a
   restart or through a withdrawal.
2. Service is restored only by two separate healthy observations, both recent and both later than
   the last report of trouble, from crew or feed. Those of the same moment count once, whoever made
   them, and new trouble starts the count over. A withdrawn report isn't trouble.
3. Every notice lists every region. One whose feed missed the deadline is marked as unconfirmed,
   and has its last known status, unless crew reports have changed it.
4. A hung feed never holds the notice past the deadline, or keeps another feed from being heard.
   A log that nobody reads doesn't hold it up either.
5. A retried publication never replaces a newer one.
6. When told to stop, the worker cancels its calls and exits promptly.
7. A crew report whose line was printed is never lost, and is taken in exactly once, through kills,
   power cuts, failed saves and many commands at once. One that's withdrawn first is never taken in.
8. A feed alone never clears an outage that a crew holds, even after a restart.
9. A slow or frozen command never holds up the notice or a stop.
10. Crew names are never published.
11. A withdrawal whose line was printed is never lost, through kills, power cuts and many commands
    at once.
12. Withdrawing a report never lifts a hold that the remaining reports call for, and changes no
    other region.
13. A mistyped date never hides real trouble that follows it.
14. No connection holds up the notice or a stop.

## Other rules
**Observations**
- A region that was never seen to be out needs two confirmations too, and is `unknown` until then.
- Trouble is new if its date is later than the last trouble's. Fetching the same or older trouble
  again doesn't start the count over.
- New trouble is an outage however stale it is, unless the region is in service and both of its
  latest confirmations are later. Those are the latest by date, so older good service never weakens
  them. Good service from the same moment as trouble doesn't count.
- Good service that's dated over 10 seconds ahead doesn't count. Trouble always counts, at its own
  date. But if it's still over an hour ahead when a recent observation is heard, it's moved to an
  hour ahead of then. So one mistyped year holds an outage for an hour and not for ever. A crew's
  recent report does this as a feed's does, so crews can restore a region whose feed then died.
  README.md says what happens if the feed repeats that date.
- Once the clock has been set back, confirmations that are now over 10 seconds ahead outweigh no
  trouble, new or old. Any report of trouble is then an outage, and starts the count over.
- Observations are judged to be recent when the round closes. A status that was reached then doesn't
  expire, and only becomes unconfirmed, even if the publisher first gets it in a later round.
- An outage's `as_of` is kept between 1970 and an hour after `issued_at`, whatever its feed says.

**Crew reports**
- An `out` that's the latest crew report holds its region however stale it is, even if the region
  has two later confirmations. One that's older than an `on` already taken in is ordinary trouble.
- The `on` that lifts a hold is the first of the two confirmations, if it's recent and later than
  all trouble.
- Good service that's heard during a hold, and again after it, counts the second time, if it's still
  recent and later than all trouble. So one `on` and a feed that repeats such an observation can
  restore a region in the round that lifts its hold.
- Good service that didn't count, such as a feed's during a hold, has no say in `source`.
- A report's time is kept to the microsecond, and printed with six digits if it needs them.
- A NAME is kept exactly as it's given. Line separators, marks that change the direction of text and
  bytes that aren't UTF-8 count as control characters.
- A `report` or `withdraw` that's killed or exits with 1 may still have been recorded. Running it
  again is safe.
- Those two commands take turns to write, so one that's frozen in its turn keeps the next waiting
  until it goes on or is killed. The next says so after 10 seconds. The worker and `reports` never
  wait for a turn.
- `(holding)` goes by the saved state, so it stays while the worker is stopped or doesn't list the
  region.

**Withdrawals**
- The next round acts on a withdrawal even if the worker doesn't list the region. An earlier `out`
  that takes over the hold is listed as `(holding)` once that round has been saved.
- A region counts as having been in service only if that was its status as a round closed.
- An `unknown` that a withdrawal leaves stays so if the feed repeats trouble that's over, or gives
  older trouble. Later trouble is an outage, even if it's older than the stale confirmations.
- If only one of the two confirmations has gone stale, the other still counts towards restoration.
- An outage that a remaining report's hold began stays an outage, even if its `as_of` is that of
  later trouble which was over before the hold.
- A NUMBER that isn't a whole number is refused like one that no report has.

**Calls**
- Any failure of a feed is retried, including a 4xx, a redirect and a body that can't be read or is
  over 64 KiB. A stale observation is an answer, and isn't retried in that round.
- A publication is retried after a 408, 429, 500, 502, 503, 504 or a broken connection. If it hasn't
  got through by its deadline, it's dropped for the next round's notice.
- Retries wait 250 ms at first, doubling up to 2 s, less some jitter, or longer if Retry-After asks.
  A call that hangs is left open until the deadline, so that a slow service still gets through.
  README.md gives the one exception, for an https handshake.
- All of a round's feeds share one deadline, which counts from the round's start.
- With too few open files for its regions, the worker refuses to start, with exit code 2, and says
  how many it needs. `report` makes no calls, so it has no such need.

**Rounds and the state**
- Every round publishes, even if nothing changed. A round that's stopped saves what it heard and
  took in, and publishes nothing. If that save hangs, the signal ends the worker after 3 seconds.
- No notice goes out while the state can't be saved. The worker logs that, and tries again in the
  next round.
- A round's missing and stale answers, and any failure to read the crew reports, are logged after
  its notice is sent. If the log's pipe isn't being read, up to 1 MB of lines wait for it, and later
  ones are dropped and counted. Those that are still waiting at a stop are lost.
- A notice's number is the time in milliseconds, or one more than the last if that's greater. If the
  publisher holds a higher one, each notice gets a 409, which is logged, until our clock passes it.
- With an empty state folder, every region starts as `unknown`, even if the public notice showed an
  outage. To start again after a damaged state, remove only the file `state`. The crew reports that
  aren't withdrawn are then taken in afresh, which brings their holds back.
- Regions are listed in the file's order, and remembered by their exact names, even while they're
  left out of it. The worker reads the file only at the start.
- One worker runs for each notice. A second on the same state folder is refused.
