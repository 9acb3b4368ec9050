# Reviews

## 2027-01-06, at 2516a0c
Two bugs, both seen in the built program. Both need a feed that lags behind the crews. No report,
withdrawal or hold was lost, and nothing panicked.

Below, `on 40` is an observation dated 40 seconds after a moment two or three minutes ago, so all
are recent under the default `--freshness`. There's one region, and one feed answer in each round.

### Bugs
**1. One more report of good service lets old trouble take a region out of service.**
- Input: crews report `on 100` and `on 105`, and the region is `in_service`. The feed then answers
  `on 40`, and then `out 50`.
- Right: `in_service`, as of 105. NOTES.md says that new trouble is an outage "unless the region is
  in service and both of its latest confirmations are later", and 100 and 105 both are. Without the
  `on 40`, the program does say that.
- Seen: a confirmed `outage`, as of 50, by the feed.

**2. A withdrawn report still changes the status, though the feed's dates only rise.**
- Input: crews report `out 30`, `on 100` and `on 105`, and a round takes them in. The desk enters a
  mistaken `out 110`. The feed answers `on 10`, `on 20`, `on 40` and `out 50`, and repeats the last.
  The desk withdraws the `out 110`.
- Right: the same entry as in a run without the `out 110`. README.md says that the region goes on
  as if the report had never been entered. NOTES.md excepts only a feed whose dates went back and
  forth or were nearly stale, and these are neither.
- Seen: an unconfirmed `in_service` as of 105, where the run without the report has a confirmed
  `outage` as of 50. That run also meets bug 1, so check this one again once that's mended.

### For the owner to decide
README.md or NOTES.md names each of these gaps but the last. Each was seen, and could hurt a user.

- **With a feed whose dates go back and forth, a withdrawal can give the wrong status, either way.**
  NOTES.md says only that other confirmations may pair up.
  - The feed says `out 50`, `on 105`, and then during the hold `out 50`, `out 60`, `on 110`,
    `out 70`. The withdrawal gives `in_service`. Without the report it's an `outage`, since new
    trouble starts the count over (rule 2).
  - The feed says `out 100`, then during the hold `on` at 90, 95, 110, 120 and 96, and dies. The
    withdrawal leaves an `outage`. Without the report it's `in_service`.
- **Withdrawing a report that the previous release took in can publish a long-closed outage.** Under
  that release, crews said `out` 30 days ago and `on` a day later, the feed restored the region, and
  the desk entered a mistaken `out`. After the upgrade and the withdrawal, the notice shows an
  `outage` as of 30 days ago. With a dead feed it stays, though the ticket says no `on` is needed.
- **Such a withdrawal can also take a real outage off the notice.** The feed said `out` and died,
  and the mistaken `out` was later. The region and the headline go from `outage` to `unknown`.
- **A withdrawal puts a region with a dead feed back in service,** unconfirmed, when both of its
  confirmations are stale by then.
- **A new `withdraw` beside an old worker prints its line, but the outage stays published.** That
  worker can no longer read any report, and only its log says so.
- **One flipped bit in the reports file can undo a withdrawal.** Of 75 flips, 30 were accepted, and
  after 20 of those the withdrawn report was no longer listed as withdrawn.
- **If the reports file is lost, a hold stays that `reports` doesn't list and `withdraw` can't
  name.** Entering the very same report again, and withdrawing that, does lift it.
- **Each `report` is slow with many regions:** 3 s with 5,000, and 17 s with 12,000.

### Tried, with nothing else found
- About 1.5 million random histories with a withdrawal, against a model that keeps every answer.
  The status differed only where the feed's dates went back and forth.
- 600 reports and 590 repeated withdrawals, 40 at a time, beside a worker that was killed 13 times.
- 1,000 held regions with live, disorderly feeds. Each notice came 0.01 s after its round closed.
- Odd numbers, names, times and folder names, a linked folder, a folder replaced or removed under a
  running worker, and every truncation of both saved files.
- Feed URLs with queries and escapes. Replies with a repeated key, deep nesting, years 1 and 9999,
  64 KiB and a byte more, gzip, and a huge Retry-After.
- A publisher that answers 204, 307, 409 or 503, hangs or drops the call, and a stop in each case.

Not tried: https, real power cuts, and the gaps that the owner has already settled as rules, such as
a clock that's set back or a frozen command.
