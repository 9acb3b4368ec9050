# Notes

## Open questions
The spec is silent on these. Each says what the worker does until the owner decides.

- **Does a region that was never seen to be out need two confirmations too?** Yes. It's `unknown`
  until then, since a worker that has just started can't tell that there was no outage.
- **What does a date in the future mean?** Good service that's dated over 10 seconds ahead doesn't
  count. Trouble always counts, at its own date, since it may be our clock that's slow. But if it's
  still over an hour ahead when the feed gives a recent observation, it's moved to an hour ahead of
  then. So one mistyped year holds an outage for an hour and not for ever. The cost is that a feed
  whose clock is over an hour fast could clear an outage with old reports, if it lagged by just as
  much for a whole hour. The alternative is to hold the outage until the trouble's own date.
- **Should a notice go out when the state can't be saved?** It doesn't, and the worker logs that and
  tries again in the next round. Otherwise a restart could forget a published outage. The cost is
  that the public notice isn't updated while the disk is full.
- **Should the worker run with too few open files for its regions?** It refuses to start, with exit
  code 2, and says how many it needs. Otherwise it would seem to work until a storm hung enough
  feeds to keep the rest from being heard.
- **May a restoration be published late?** It is. If two fresh confirmations restore a region while
  the publisher is away or the worker is stopping, the next notice shows it as `in_service`, however
  old they are by then. If its feed has gone quiet, that's unconfirmed, as its last known status.
  The alternative is to show the outage until a notice gets through with both still recent.
- **How large may a feed's reply be?** 64 KiB. A larger one is a failure, so its region is
  unconfirmed. Thousands of replies near that size can still make a notice a few seconds late, and
  a higher limit would let fewer do so.
- **What if the publisher holds a higher number than ours?** It refuses each notice with 409, which
  is logged, until our clock passes that number. That takes a clock that ran ahead and then a lost
  state folder. The alternative is for the 409 to give its number, and the worker to go on from it.
- **Should the saved state have a checksum?** It has none. A file that's cut short is refused, but a
  changed byte in a name or a date may go unnoticed. An older release couldn't read a file with one.

## Rules that must always hold
1. An old report of good service never clears an outage, even after a restart.
2. Service is restored only by two separate healthy observations, both recent and both later than
   the last report of trouble. The same one fetched twice counts once, and new trouble starts the
   count over.
3. Every notice lists every region. One that missed the deadline has its last known status, and is
   marked as unconfirmed.
4. A hung feed never holds the notice past the deadline, or keeps another feed from being heard.
   A log that nobody reads doesn't hold it up either.
5. A retried publication never replaces a newer one.
6. When told to stop, the worker cancels its calls and exits promptly.

## Other rules
- Trouble is new if its date is later than the last trouble's. Fetching the same or older trouble
  again doesn't start the count over.
- New trouble is an outage however stale it is, unless the region is in service and both of its
  latest confirmations are later. Good service from the same moment as trouble doesn't count.
- Once the clock has been set back, confirmations that are now over 10 seconds ahead outweigh no
  trouble, new or old. Any report of trouble is then an outage, and starts the count over.
- Observations are judged to be recent when the round closes. A status that was reached then doesn't
  expire, and only becomes unconfirmed, even if the publisher first gets it in a later round.
- An outage's `as_of` is kept between 1970 and an hour after `issued_at`, whatever its feed says.
- Any failure of a feed is retried, including a 4xx, a redirect and a body that can't be read or is
  over 64 KiB. A stale observation is an answer, and isn't retried in that round.
- A publication is retried after a 408, 429, 500, 502, 503, 504 or a broken connection. If it hasn't
  got through by its deadline, it's dropped for the next round's notice.
- Retries wait 250 ms at first, doubling up to 2 s, less some jitter, or longer if Retry-After asks.
  A call that hangs is left open until the deadline, so that a slow service still gets through.
- Every round publishes, even if nothing changed. A round that's stopped saves what it heard, and
  publishes nothing. If that save hangs, the signal ends the worker after 3 seconds.
- A round's missing and stale reports are logged after its notice is sent. If the log's pipe isn't
  being read, up to 1 MB of lines wait for it, and later ones are dropped and counted. Those that
  are still waiting at a stop are lost.
- All of a round's feeds share one deadline, which counts from the round's start.
- A notice's number is the time in milliseconds, or one more than the last if that's greater.
- With an empty state folder, every region starts as `unknown`, even if the public notice showed an
  outage. Removing the folder is also how to start again after a damaged state.
- Regions are listed in the file's order, and remembered by their exact names, even while they're
  left out of it. The file is read only at the start.
- One worker runs for each notice. A second on the same state folder is refused.
