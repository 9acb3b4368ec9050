# Reviews
Bugs 1 to 4 below have since been mended. So have three of the gaps: the dropped connection, stale
confirmations after a withdrawal, and a withdrawal that wrongly gives `in_service` for a feed whose
dates go back and forth. The owner has left the other gaps as stated limits.

## 2027-01-06, at 2516a0c
Two bugs, both seen in the built program. Both need a feed that lags behind the crews. No report,
withdrawal or hold was lost, and nothing panicked.

Below, `on 40` is an observation dated 40 seconds after a moment two or three minutes ago, so all
are recent under the default `--freshness`. There's one region, and one feed answer in each round.

### Bugs
**1. One more report of good service lets old trouble take a region out of service.**
- Input: crews report `on 100` and `on 105`, and the region is `in_service`. The feed then answers
  `on 40`, and then `out 50`.
- Right: `in_service`, as of 105. NOTES.md says that new trouble is an outage "unless the region is
  in service and both of its latest confirmations are later", and 100 and 105 both are. Without the
  `on 40`, the program does say that.
- Seen: a confirmed `outage`, as of 50, by the feed.

**2. A withdrawn report still changes the status, though the feed's dates only rise.**
- Input: crews report `out 30`, `on 100` and `on 105`, and a round takes them in. The desk enters a
  mistaken `out 110`. The feed answers `on 10`, `on 20`, `on 40` and `out 50`, and repeats the last.
  The desk withdraws the `out 110`.
- Right: the same entry as in a run without the `out 110`. README.md says that the region goes on
  as if the report had never been entered. NOTES.md excepts only a feed whose dates went back and
  forth or were nearly stale, and these are neither.
- Seen: an unconfirmed `in_service` as of 105, where the run without the report has a confirmed
  `outage` as of 50. That run also meets bug 1, so check this one again once that's mended.

### For the owner to decide
README.md or NOTES.md names each of these gaps but the last. Each was seen, and could hurt a user.

- **With a feed whose dates go back and forth, a withdrawal can give the wrong status, either way.**
  NOTES.md says only that other confirmations may pair up.
  - The feed says `out 50`, `on 105`, and then during the hold `out 50`, `out 60`, `on 110`,
    `out 70`. The withdrawal gives `in_service`. Without the report it's an `outage`, since new
    trouble starts the count over (rule 2).
  - The feed says `out 100`, then during the hold `on` at 90, 95, 110, 120 and 96, and dies. The
    withdrawal leaves an `outage`. Without the report it's `in_service`.
- **Withdrawing a report that the previous release took in can publish a long-closed outage.** Under
  that release, crews said `out` 30 days ago and `on` a day later, the feed restored the region, and
  the desk entered a mistaken `out`. After the upgrade and the withdrawal, the notice shows an
  `outage` as of 30 days ago. With a dead feed it stays, though the ticket says no `on` is needed.
- **Such a withdrawal can also take a real outage off the notice.** The feed said `out` and died,
  and the mistaken `out` was later. The region and the headline go from `outage` to `unknown`.
- **A withdrawal puts a region with a dead feed back in service,** unconfirmed, when both of its
  confirmations are stale by then.
- **A new `withdraw` beside an old worker prints its line, but the outage stays published.** That
  worker can no longer read any report, and only its log says so.
- **One flipped bit in the reports file can undo a withdrawal.** Of 75 flips, 30 were accepted, and
  after 20 of those the withdrawn report was no longer listed as withdrawn.
- **If the reports file is lost, a hold stays that `reports` doesn't list and `withdraw` can't
  name.** Entering the very same report again, and withdrawing that, does lift it.
- **Each `report` is slow with many regions:** 3 s with 5,000, and 17 s with 12,000.

### Tried, with nothing else found
- About 1.5 million random histories with a withdrawal, against a model that keeps every answer.
  The status differed only where the feed's dates went back and forth.
- 600 reports and 590 repeated withdrawals, 40 at a time, beside a worker that was killed 13 times.
- 1,000 held regions with live, disorderly feeds. Each notice came 0.01 s after its round closed.
- Odd numbers, names, times and folder names, a linked folder, a folder replaced or removed under a
  running worker, and every truncation of both saved files.
- Feed URLs with queries and escapes. Replies with a repeated key, deep nesting, years 1 and 9999,
  64 KiB and a byte more, gzip, and a huge Retry-After.
- A publisher that answers 204, 307, 409 or 503, hangs or drops the call, and a stop in each case.

Not tried: https, real power cuts, and the gaps that the owner has already settled as rules, such as
a clock that's set back or a frozen command.

## 2027-01-06, second review, at 2ba360d
Two more bugs, both seen in the built program. The code is the same as in the review above, so its
two bugs are still open. Nothing panicked.

### Bugs
**3. One mistyped year holds an outage for as long as its feed repeats it, and crews can't end it.**
- Input: in every round the feed gives the same observation, as one with nothing newer would:
  `{"power_out": true, "observed_at": "2072-01-06T15:00:00Z"}`. A crew reports `on` after the first
  round, and again 1 hour and 15, 25 and 40 seconds later, each dated when it's entered. This ran in
  real time, with `--interval 4s --deadline 1s`.
- Right: an unconfirmed `in_service` after the third `on`. SPEC.md says that the same observation
  fetched twice counts once. NOTES.md says that fetching the same trouble again doesn't start the
  count over, and that one mistyped year "holds an outage for an hour and not for ever". A region
  whose feed gave that answer once and then died was restored by those same reports.
- Seen: still an `outage` after all four, with an `as_of` an hour ahead of each notice.
- It needs no crews. Another feed gave that answer first and then once in each 100 calls, as a stale
  cache might, and fresh good service otherwise. Its region was still an `outage` after the hour.
  Without the repeats it was restored.

**4. An https service whose handshake takes 12 seconds is never reached, despite a longer deadline.**
- Input: `--deadline 30s --interval 60s`, and an https feed that waits 12 seconds before it serves
  each new connection, as an overloaded server might. It then reports a recent outage.
- Right: a confirmed `outage`. README.md gives the feeds until `--deadline` to answer, and NOTES.md
  says that a call "is left open until the deadline, so that a slow service still gets through".
  curl gets the answer. So does the worker if the wait is 9 seconds, if it comes after the
  handshake, or if the feed is plain http.
- Seen: `unknown` in each round, and a timeout in the log. With a publisher that waits in the same
  way, no notice is published at all. The default deadline of 10 seconds is too short to meet this.

**Bug 1 is wider than it says above.** It needs no feed that lags behind the crews. `on 100`,
`on 105`, `on 40` and `out 50`, in separate rounds, give the same wrong `outage` when all four are
crew reports, or when all four come from the feed.

### For the owner to decide
Each was seen, and could hurt a user.

- **A connection that's silently dropped between rounds costs a healthy feed its next round.** The
  worker waits on it until the deadline, though a new one would be answered at once. With the
  default options, and a feed that ignores connections after 20 idle seconds as a firewall might,
  every second round missed the feed.
- **If `reports` is a link to a file outside the folder, `withdraw` prints its line, but the outage
  stays published.** `withdraw` and `reports` follow the link. `report` exits with 1, and the worker
  only logs that it can't read the reports.
- **Putting back an older copy of the reports file undoes a withdrawal that a round has saved.** The
  mistaken `out` holds its region again. NOTES.md speaks only of a file that's lost.
- **The worker is as slow to start as `report` is.** Its first call comes after 3 s with 5,000
  regions, and 19 s with 12,000. SIGTERM in that time ends it at once, but not with exit code 0.

### Tried, with nothing else found
- https feeds and an https publisher: an untrusted certificate, also with the log's pipe full,
  handshakes that are closed or reset, a gateway of 300 feeds that stalls and recovers, and Ctrl-C.
- Up to 12,000 hung handshakes beside a working feed. 1,000 working https feeds beside 2,000 hung
  ones on the same host, with only the open files that the worker asks for.
- The TLS helper process killed, which cost no round, and frozen, which held up no notice to an
  http publisher.
- 2,160 random histories of 18 rounds in the built worker, each beside a twin region without the
  mistaken reports. They had several withdrawals, ties, mistyped years and otherwise rising feed
  dates, and a kill and a new `--freshness` for each round. Once those reports were withdrawn, the
  twins' whole entries always matched, `as_of` and `source` included.
- Replies that are chunked, start with a byte order mark or a 103, end by closing, or come twice.
  A publisher's reply that's cut short. Leap seconds, and very small and very large options.
- Saves that fail and then recover while a report waits, and an older `state` file put back.
- An hour of rounds, with no growth in open files and almost none in memory.

Not tried: host names that need DNS, and real power cuts. README.md's "What's proved" wasn't checked
again, as the issue asked.
