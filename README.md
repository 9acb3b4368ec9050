# outage-notice
This program keeps a power company's public outage notice current during a storm. The communications
desk leaves it running as a worker. In each round it asks every region's status feed at once,
retries failures until a deadline, and sends one combined notice to a publishing service.

It declares a region's service restored only after two confirmations. Those are separate
observations of good service, both recent and both later than the last report of trouble. The desk
can also enter what crews report, and withdraw a mistaken outage. NOTES.md has the rules that must
always hold.

## Trying it
Run this from the project's top folder. It needs Stet and Python 3. demo/services.py stands in for
the publishing service and for two feeds, of which North reports an outage and Coast good service.

```sh
stet build
python3 demo/services.py & services=$!
export PUBLISHER_URL=http://127.0.0.1:8750/notice PUBLISHER_TOKEN=demo
tmp/main demo/regions.json tmp/demo --interval 4s --deadline 2s & worker=$!
sleep 6
kill $worker $services
```

Between the worker's log lines you'll see two notices like these. Coast is `unknown` until its
second confirmation. To see that again, remove the folder tmp/demo, where the worker keeps its
state.

```text
Notice at 2027-01-15T08:00:00.160725Z: outage
  North: outage
  Coast: unknown (unconfirmed)
Notice at 2027-01-15T08:00:04.002074Z: outage
  North: outage
  Coast: in_service
```

## Running it
Build it with `stet release -o out/outage-notice`, and ship the whole of out/. List your regions in
a file like demo/regions.json, where each has a `name` and the http or https URL of its `feed`. Set
PUBLISHER_URL, which has to be https or on this machine, and PUBLISHER_TOKEN. Then start one worker
for each notice, as `out/outage-notice regions.json data`.

The worker keeps its state in the folder that you name, here `data`. Keep that folder between runs,
since it's how outages are remembered, and keep the regions file outside it.

Every feed may hang at once, so the hard limit on open files (`ulimit -Hn`) has to be at least 64,
plus 5 for each feed, or 1 if its URL has a numeric address. With fewer, the worker exits with 2 and
says how many it needs. The desk's commands have no such need.

| Option | Default | Meaning |
|-|-|-|
| `--deadline` | 10s | How long the feeds have to answer, and then how long the publisher has |
| `--interval` | 30s | The time from one round's start to the next. At least twice the deadline |
| `--freshness` | 5m | How long an observation counts as recent. At least twice the interval |

It logs to standard error, and runs until SIGTERM or Ctrl-C, when it exits with 0. It exits with 2
for a bad setting, and with 1 if the state folder is in use, damaged or can't be opened. A
regions file named `report`, `reports` or `withdraw` needs `./` before it.

To start again after a damaged state, remove only the folder's file `state`. The crew reports that
aren't withdrawn are then taken in afresh, which brings their holds back.

## Crew reports
The desk has three commands. These go on from the example above.

```console
$ tmp/main report demo/regions.json tmp/demo Coast out --at 2025-12-20T08:00:00Z --by 'Unit 7'
1: Coast out at 2025-12-20T08:00:00.000Z by Unit 7
$ tmp/main reports tmp/demo
1: Coast out at 2025-12-20T08:00:00.000Z by Unit 7 (waiting)
$ tmp/main withdraw tmp/demo 1
1: Coast out at 2025-12-20T08:00:00.000Z by Unit 7 (withdrawn)
```

`report` records that someone saw the power `out` or `on`, and prints its line once that would
survive a power cut. The same region, word, moment and name again prints the original's line. It
exits with 2 for a bad regions file, a region that isn't listed, another word, a name that's blank
or has control characters, or a time that isn't RFC 3339, is before 1970 or is over 10 seconds
ahead.

`withdraw` takes back the `out` with that number for good, and prints its line once that would
survive a power cut. Withdrawing or entering it again changes nothing, and prints the same marked
line. It exits with 2 if no report has that number, or if it's an `on`.

`reports` lists them all. One is `(waiting)` until a round has taken it in and saved that, and
`(holding)` while it holds its region. One that's `(withdrawn)` has no other mark.

All work with or without a worker, and need no publisher settings. They exit with 1 if the folder
doesn't exist, or if the reports can't be read or stored. `reports` also does if the state can't be
read. The reports are in the folder's file `reports`, which the worker has to be able to read.

As a round closes, it takes in the waiting reports for the regions that it lists, in order of their
times, and then the feeds' answers. If it can't read them, it logs that and publishes as usual.

- A region is held while its latest crew report is `out`. At equal times `out` wins, and then the
  lower number. It's then an `outage` whatever its feed says, and no good service counts.
- A later `on` lifts the hold, however stale it is. That alone restores nothing.
- Otherwise a report is an observation like a feed's. So two crew reports can restore a region, and
  so can one with the feed's.
- From the next round to close, a region goes on as if a withdrawn report had never been entered.
  But that puts it in service only if two separate healthy observations, later than all remaining
  trouble, are still recent as that round closes. So with a live, healthy feed it goes straight
  back. Otherwise it's an `outage` as of its latest remaining trouble, or `unknown` if it has none
  or has been in service since that trouble was first heard. Two confirmations then restore it as
  usual. A region that's already in service stays so.

## The services
Each call, and each retry, opens a new connection. So none is lost to a firewall that forgets idle
ones. Connecting counts towards `--deadline`. An https handshake also has its own limit of 25
seconds, and is then tried again.

**A feed** answers a GET with a 2xx and this body. The time is RFC 3339, and says when the power was
observed, not when the feed was asked. A feed has to observe more often than the freshness limit, or
its region can never be restored. Other fields are ignored, but the body can be at most 64 KiB, once
it's unzipped.

```json
{"power_out": true, "observed_at": "2027-01-15T08:00:10Z"}
```

Trouble counts at its own date. But if it's still over an hour ahead when a recent observation is
heard, from the feed or a crew, it's moved to an hour after that. So one mistyped year holds an
outage for an hour, and not for ever. Fetching the same date again then changes nothing while it's
still over an hour ahead, even after a restart.

**The publishing service** takes a PUT at PUBLISHER_URL, with the token as a bearer token:

```json
{
  "sequence": 1800000030000,
  "issued_at": "2027-01-15T08:00:30.000Z",
  "status": "outage",
  "confirmed": false,
  "regions": [
    {"name": "North", "status": "outage", "confirmed": true, "as_of": "2027-01-15T08:00:10.000Z",
     "source": "feed"},
    {"name": "Coast", "status": "unknown", "confirmed": false, "as_of": null, "source": null}
  ]
}
```

It must compare `sequence` with the notice that it shows, and store the new one, in one atomic step.
That's what keeps a delayed retry from replacing a newer notice.

| The new `sequence` is | The service | It answers |
|-|-|-|
| greater | shows the new notice | 2xx |
| the same | changes nothing | 2xx |
| less | changes nothing | 409 |

The regions are in the file's order. A region's `status` is `outage`, `in_service` or `unknown`, and
`as_of` is the time of the observation behind it. An outage's `as_of` is kept between 1970 and an
hour after `issued_at`, whatever its feed says. `source` says who made that observation: `feed`,
`crew`, or `feed` if both did. Both are null for `unknown`.

A region is `confirmed` if its feed answered in this round with a recent observation that agrees. So
an outage with only one healthy observation so far is an unconfirmed `outage`. The notice's own
`status` is `outage` if any region's is, and otherwise `unknown` if any region's is. It's
`confirmed` only if every region is.

## Limits
- The worker and `report` start slowly with very many regions. They take about 3 seconds with 5,000,
  and 20 with 12,000. A signal in that time ends the worker at once, but not with exit code 0.
- Each region recognizes only the last mistyped date to be moved. So a feed that keeps giving new
  wrong dates, or takes turns between two, holds its outage until it stops.
- Only a few of a feed's answers are kept from between one crew report and the next. If their dates
  went back and forth, or most were nearly stale, a withdrawal may pair up other confirmations than
  all of them would have, and errs towards not in service. Any that it uses are still recent, and
  later than all trouble. If the feed gave two wrong years, a withdrawal may change which of them is
  recognized.
- The files `state` and `reports` have no checksum. One that's cut short is refused, but other
  damage may go unnoticed. A flipped bit in `reports` can undo a withdrawal, and so can putting back
  an older copy of that file.
- If `reports` is lost, its holds stay, but the `reports` command doesn't list them. To withdraw
  one, enter the very same report again first. New reports are still taken in, and their numbers
  start again from 1. Withdrawals that a round has saved stay in effect, unless the withdrawn report
  is entered afresh.
- If `reports` is a link that leads out of the state folder, the worker can't read it. `withdraw`
  then prints its line but changes no notice.

## Upgrading
Any older release's state folder still opens, but there's no going back. An older release refuses
`state` as damaged once a newer worker has saved it, and a release without `withdraw` refuses
`reports` once a newer command has.

- Upgrade the worker before the desk's commands. Beside a worker without `withdraw`, the command
  `withdraw` prints its line but changes no notice.
- Withdrawing a report that a release without `withdraw` took in can publish a long-closed outage,
  or turn a real one into `unknown`. That release kept only a region's latest trouble, so the report
  may have overwritten the feed's. The region is `unknown`, or an `outage` if other trouble is
  known, until it has two confirmations that are later than the withdrawn report.
- A release that didn't ignore repeats of a mistyped date kept no record of the dates that it moved,
  so each of those counts once more. Nor did it record when a region was in service. A withdrawal
  works that out from the answers and reports that it kept.

## What's proved
**A region's status,** whether its reports come from its feed or its crews. These aren't proved of
the status that a withdrawal leaves. For that, see Withdrawals below.
- A region becomes `in_service` only by two healthy observations with different times, both recent
  at that moment. Two such observations, later than the last trouble and heard in order, one after
  the other, always restore it if the first was recent when it was heard too. If the region
  is held, the first has to be the crew report that lifts the hold.
- New trouble starts the count over, unless both confirmations are dated after it and at most 10
  seconds ahead of the clock, or it repeats a date that was moved. Only trouble takes a region out
  of service. Unless the clock has been set back, older good service never weakens its two
  confirmations, and they outweigh all older trouble but a crew's that holds the region.
- A report that's no later than the last trouble changes nothing, unless a date that the worker has
  kept is too far ahead of the clock (see NOTES.md). But the latest crew report always decides the
  hold, and a feed that repeats a crew's trouble becomes its source.
- The date of the last trouble to be moved is remembered until other trouble is moved. A feed that
  repeats it changes nothing while it's over an hour ahead.
- After any reports in any order, a region that's `in_service` has two healthy observations that are
  later than all the trouble it ever reported. There's one exception: trouble that's still over an
  hour ahead when a later, recent report is heard counts as an hour ahead of then, and so do its
  feed's repeats of that date while it's over an hour ahead.
- A region that has reported trouble never goes back to `unknown`.
- An outage's `as_of` is the time of its latest trouble, if that's since 1970 and no trouble was
  ever over an hour ahead of the clock. It's always between 1970 and an hour ahead.
- For `in_service`, `as_of` is the time of a real healthy observation that's later than all trouble,
  with the same exception. That it's the latest one is only tested.
- After any reports in any order, a region is held just when a crew saw the power out and no crew
  saw it on at a later time. It's then an `outage` with no good service to its credit, and the
  report that lifts the hold leaves it an `outage`.
- `source` really made an observation of that kind at that time. For an outage, that's if no trouble
  was ever over an hour ahead. That it's `feed` when both did is only tested.

**Crew reports**
- A report that's accepted has the word, time and name that were given, and its time is between 1970
  and 10 seconds ahead. Which ones are accepted, and the checks of region and name, are only tested.
- Recording adds a report at the end of the list unless it's there already, and changes no other.
  The list reads back exactly from its bytes.
- `report` and `withdraw` print their line only after their update of the reports file has
  succeeded, and a `report` that exits with 2 hasn't tried one. The update itself is only tested:
  that it saves what the desk asked for, survives a power cut, and takes turns with others.
- A round takes in each waiting report for a listed region once, in order of their times and before
  the feeds' answers. That report then stops waiting, and no other does. What `reports` prints is
  only tested.

**Withdrawals**
- Any `out` in the list can be withdrawn, and nothing else. That changes no number and no other
  report, and neither recording nor withdrawing undoes it.
- A round acts on every withdrawal that it reads, and takes in none of those reports.
- The report's region is then held just when a remaining report that was taken in says `out`, and
  none says `on` at a later time. No other region changes. Withdrawing a report that was never taken
  in changes no region at all.
- A withdrawal takes no region out of service unless the remaining reports hold it. No round, with
  or without one, puts a region in service unless it has kept two confirmations with different
  times, both recent as it closes and later than the last trouble that it has kept.
- The rest of what the region then shows is only tested, whichever release took the report in. That
  includes that none of the feed's trouble is lost, that it's in service only if it would be without
  the report, and whether it's otherwise an `outage` or `unknown`.

**A round**
- The worker has one feed for each region in the file, and no name twice. A round has one answer for
  each, and its notice one entry for each, in the file's order. That each feed is called at its own
  URL, and that its reply is read correctly, is only tested.
- Every call to a feed has the 64 KiB limit on its reply. Every call, to a feed or the publisher,
  asks Stet's client for a new connection, with no less time to connect than the call has.
- Each region takes in its own crew reports and answer and no other, by the rules above. One with no
  answer is unconfirmed, and only crew reports and withdrawals can change its status. No answer
  clears a hold. `confirmed` and the headline are as described above.
- What's recent is judged by `--freshness`, and by a time that's read after the feeds are done.
- Each new notice has a greater number than the last one in the state, whatever the clock does.

**Saving and publishing**
- A notice is published only after a state with its number and its statuses has been saved. The
  worker writes no log line in a round before it saves, or before it publishes.
- A save is a durable write of bytes that read back as exactly that state. Loading gives what the
  file holds, and starts afresh only if it's missing. That each round goes on from the state that
  the last one left, or that was loaded, is only tested.
- The body of the PUT is the notice that the round decided. That every round sends one is only
  tested.

The proofs rely on the claims of Stet's own libraries, and say nothing of how long anything takes.

## What's checked as it runs
The options' limits and the limit on open files are checked at the start. So is the saved state,
which counts as damaged if it keeps a confirmation that's no later than its region's last trouble,
or any for a region that's held.

## What's only tested
Everything about calls and time: reading the feeds and the settings, retries, `--interval` and
`--deadline`, hung feeds, stopping, and that a retry carries the same notice and number. These tests
run the whole worker against fake services, with simulated kills, power cuts, disk faults and lost
or late calls. They also test that a printed report or withdrawal is never lost, that no report is
taken in again after a restart, that a command which is frozen at any of its file operations holds
up no notice or stop, and that no crew name is published. Six scripts run the built program over
real sockets.

- test/storm.py takes 500 feeds through an outage, a kill and a recovery.
- test/many_feeds.py has 5,000 feeds, 2,000 of them hung. Every working feed has to be heard, and
  the notice has to arrive within a second of the deadline, though the worker is frozen for 2
  seconds as it starts its calls, and nobody reads its log. It's skipped if it can't open 5,064
  files.
- test/broken_feeds.py has 300 feeds that all send the same costly reply, or all hang while they
  connect, with only as many open files as the worker asks for. The other feeds have to be heard,
  and the notice has to be on time. With the log's pipe full, rounds have to go on, and a stop has
  to be prompt. No test has a name with over two addresses, or a lookup that hangs.
- test/crew_reports.py enters 200 reports, 50 at a time, beside a running worker, and kills a first
  try at each. It withdraws 100 more in the same way, and freezes a command as it writes.
- test/firewall.py has a feed and a publisher that ignore a connection once it has been idle for 2
  seconds. Both have to be reached in each of eight rounds.
- test/slow_https.py has https feeds and publishers that wait up to 20 seconds before a handshake.
  They have to be reached if the deadline allows, and can't hold up the notice or a stop. It's
  skipped without `openssl`.

That a late retry doesn't replace a newer notice is tested against a fake that follows the table
above, and depends on the real service following it too.
