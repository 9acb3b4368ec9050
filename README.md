# outage-notice
This program keeps a power company's public outage notice current during a storm. The communications
desk leaves it running as a worker. In each round it asks every region's status feed at once,
retries failures until a deadline, and sends one combined notice to a publishing service.

It declares a region's service restored only after two confirmations. Those are separate
observations of good service, both recent and both later than the last report of trouble. The desk
can also enter what crews report, and withdraw a mistaken outage. NOTES.md has the rules that must
always hold.

## Trying it
Run this from the project's top folder. It needs Stet and Python 3. demo/services.py stands in for
the publishing service and for two feeds, of which North reports an outage and Coast good service.

```sh
stet build
python3 demo/services.py & services=$!
export PUBLISHER_URL=http://127.0.0.1:8750/notice PUBLISHER_TOKEN=demo
tmp/main demo/regions.json tmp/demo --interval 4s --deadline 2s & worker=$!
sleep 6
kill $worker $services
```

Between the worker's log lines you'll see two notices like these. Coast is `unknown` until its
second confirmation. To see that again, remove the folder tmp/demo, where the worker keeps its
state.

```text
Notice at 2027-01-15T08:00:00.160725Z: outage
  North: outage
  Coast: unknown (unconfirmed)
Notice at 2027-01-15T08:00:04.002074Z: outage
  North: outage
  Coast: in_service
```

## Running it
Build it with `stet release -o out/outage-notice`, and ship the whole of out/. List your regions in
a file like demo/regions.json, where each has a `name` and the http or https URL of its `feed`. Set
PUBLISHER_URL, which has to be https or on this machine, and PUBLISHER_TOKEN. Then start one worker
for each notice, as `out/outage-notice regions.json data`.

The worker keeps its state in the folder that you name, here `data`. Keep that folder between runs,
since it's how outages are remembered, and keep the regions file outside it.

Every feed may hang at once, so the hard limit on open files (`ulimit -Hn`) has to be at least 64,
plus 5 for each feed, or 1 if its URL has a numeric address. With fewer, the worker exits with 2 and
says how many it needs. The desk's commands have no such need.

| Option | Default | Meaning |
|-|-|-|
| `--deadline` | 10s | How long the feeds have to answer, and then how long the publisher has |
| `--interval` | 30s | The time from one round's start to the next. At least twice the deadline |
| `--freshness` | 5m | How long an observation counts as recent. At least twice the interval |

It logs to standard error, and runs until SIGTERM or Ctrl-C, when it exits with 0. It exits with 2
for a bad setting, and with 1 if the state folder is in use, damaged or can't be opened. A
regions file named `report`, `reports` or `withdraw` needs `./` before it.

To start again after a damaged state, remove only the folder's file `state`. The crew reports that
aren't withdrawn are then taken in afresh, which brings their holds back.

## Crew reports
The desk has three commands. These go on from the example above.

```console
$ tmp/main report demo/regions.json tmp/demo Coast out --at 2025-12-20T08:00:00Z --by 'Unit 7'
1: Coast out at 2025-12-20T08:00:00.000Z by Unit 7
$ tmp/main reports tmp/demo
1: Coast out at 2025-12-20T08:00:00.000Z by Unit 7 (waiting)
$ tmp/main withdraw tmp/demo 1
1: Coast out at 2025-12-20T08:00:00.000Z by Unit 7 (withdrawn)
```

`report` records that someone saw the power `out` or `on`, and prints its line once that would
survive a power cut. The same region, word, moment and name again prints the original's line. It
exits with 2 for a bad regions file, a region that isn't listed, another word, a name that's blank
or has control characters, or a time that isn't RFC 3339, is before 1970 or is over 10 seconds
ahead.

`withdraw` takes back the `out` with that number for good, and prints its line once that would
survive a power cut. Withdrawing or entering it again changes nothing, and prints the same marked
line. It exits with 2 if no report has that number, or if it's an `on`.

`reports` lists them all. One is `(waiting)` until a round has taken it in and saved that, and
`(holding)` while it holds its region. One that's `(withdrawn)` has no other mark.

All work with or without a worker, and need no publisher settings. They exit with 1 if the folder
doesn't exist, or if the reports can't be read or stored. `reports` also does if the state can't be
read. The reports are in the folder's file `reports`, which the worker has to be able to read.

As a round closes, it takes in the waiting reports for the regions that it lists, in order of their
times, and then the feeds' answers. If it can't read them, it logs that and publishes as usual.

- A region is held while its latest crew report is `out`. At equal times `out` wins, and then the
  lower number. It's then an `outage` whatever its feed says, and no good service counts.
- A later `on` lifts the hold, however stale it is. That alone restores nothing.
- Otherwise a report is an observation like a feed's. So two crew reports can restore a region, and
  so can one with the feed's.
- From the next round to close, a region goes on as if a withdrawn report had never been entered.
  But that puts it in service only if two separate healthy observations, later than all remaining
  trouble, are still recent as that round closes. So with a live, healthy feed it goes straight
  back. Otherwise it's an `outage` as of its latest remaining trouble, or `unknown` if it has none
  or has been in service since that trouble was first heard. Two confirmations then restore it as
  usual. A region that's already in service stays so.

## The services
Each call, and each retry, opens a new connection. So none is lost to a firewall that forgets idle
ones. Connecting counts towards `--deadline`. An https handshake also has its own limit of 25
seconds, and is then tried again.

**A feed** answers a GET with a 2xx and this body. The time is RFC 3339, and says when the power was
observed, not when the feed was asked. A feed has to observe more often than the freshness limit, or
its region can never be restored. Other fields are ignored, but the body can be at most 64 KiB, once
it's unzipped.

```json
{"power_out": true, "observed_at": "2027-01-15T08:00:10Z"}
```

Trouble counts at its own date. But if it's still over an hour ahead when a recent observation is
heard, from the feed or a crew, it's moved to an hour after that. So one mistyped year holds an
outage for an hour, and not for ever. Fetching the same date again then changes nothing while it's
still over an hour ahead, even after a restart.

**The publishing service** takes a PUT at PUBLISHER_URL, with the token as a bearer token:

```json
{
  "sequence": 1800000030000,
  "issued_at": "2027-01-15T08:00:30.000Z",
  "status": "outage",
  "confirmed": false,
  "regions": [
    {"name": "North", "status": "outage", "confirmed": true, "as_of": "2027-01-15T08:00:10.000Z",
     "source": "feed"},
    {"name": "Coast", "status": "unknown", "confirmed": false, "as_of": null, "source": null}
  ]
}
```

It must compare `sequence` with the notice that it shows, and store the new one, in one atomic step.
That's what keeps a delayed retry from replacing a newer notice.

| The new `sequence` is | The service | It answers |
|-|-|-|
| greater | shows the new notice | 2xx |
| the same | changes nothing | 2xx |
| less | changes nothing | 409 |

The regions are in the file's order. A region's `status` is `outage`, `in_service` or `unknown`, and
`as_of` is the time of the observation behind it. An outage's `as_of` is kept between 1970 and an
hour after `issued_at`, whatever its feed says. `source` says who made that observation: `feed`,
`crew`, or `feed` if both did. Both are null for `unknown`.

A region is `confirmed` if its feed answered in this round with a recent observation that agrees. So
an outage with only one healthy observation so far is an unconfirmed `outage`. The notice's own
`status` is `outage` if any region's is, and otherwise `unknown` if any region's is. It's
`confirmed` only if every region is.

## Limits
- The worker and `report` start slowly with very many regions. They take about 3 seconds with 5,000,
  and 20 with 12,000. A signal in that time ends the worker at once, but not with exit code 0.
- Each region recognizes only the last mistyped date to be moved. So a feed that keeps giving new
  wrong dates, or takes turns between two, holds its outage until it stops.
- Only a few of a feed's answers are kept from between one crew report and the next. If their dates
  went back and forth, or most were nearly stale, a withdrawal may pair up other confirmations than
  all of them would have, and errs towards not in service. Any that it uses are still recent, and
  later than all trouble. If the feed gave two wrong years, a withdrawal may change which of them is
  recognized.
- The files `state` and `reports` have no checksum. One that's cut short is refused, but other
  damage may go unnoticed. A flipped bit in `reports` can undo a withdrawal, and so can putting back
  an older copy of that file.
- If `reports` is lost, its holds stay, but the `reports` command doesn't list them. To withdraw
  one, enter the very same report again first. New reports are still taken in, and their numbers
  start again from 1. Withdrawals that a round has saved stay in effect, unless the withdrawn report
  is entered afresh.
- If `reports` is a link that leads out of the state folder, the worker can't read it. `withdraw`
  then prints its line but changes no notice.

## Upgrading
Any older release's state folder still opens, but there's no going back. An older release refuses
`state` as damaged once a newer worker has saved it, and a release without `withdraw` refuses
`reports` once a newer command has.

- Upgrade the worker before the desk's commands. Beside a worker without `withdraw`, the command
  `withdraw` prints its line but changes no notice.
- Withdrawing a report that a release without `withdraw` took in can publish a long-closed outage,
  or turn a real one into `unknown`. That release kept only a region's latest trouble, so the report
  may have overwritten the feed's. The region is `unknown`, or an `outage` if other trouble is
  known, until it has two confirmations that are later than the withdrawn report.
- A release that didn't ignore repeats of a mistyped date kept no record of the dates that it moved,
  so each of those counts once more. Nor did it record when a region was in service. A withdrawal
  works that out from the answers and reports that it kept.

## What's proved
The compiler proves these for every input, and `stet prove --list-claims` gives their exact terms.
They rely on the claims of Stet's own libraries, and say nothing of how long anything takes.

- No round puts a region in service without two confirmations that have different times, are both
  recent, and are later than the last trouble that it has kept. That covers withdrawals too.
- No feed's answer clears a hold, and a withdrawal leaves its region held just when the remaining
  reports call for that.
- A round takes in each waiting report for a listed region once, and acts on every withdrawal that
  it reads. Each changes only its own region.
- Any `out` can be withdrawn, and nothing else. No command's change to the list loses or renumbers
  a report, or undoes a withdrawal. `report` and `withdraw` print their line only after their update
  of the file has succeeded.
- Every notice lists each region once, and one whose feed didn't answer is unconfirmed. `confirmed`
  and the notice's own `status` are as described above.
- A notice is published only after its number and its statuses have been durably saved, and its
  number is greater than the last one in the state. Both files read back exactly as they were saved.
- Every call asks for a new connection, and every call to a feed has the 64 KiB limit.

These are proved of a region that has had no withdrawal, whatever order its reports came in.
- Its confirmations are real observations, and are later than all the trouble that it ever reported.
  A mistyped date counts as the time that it was moved to.
- Two observations of good service that are later than the last trouble, and are heard one after the
  other and in order, restore it unless it's held. Each has to be recent from when it's heard until
  the second is.
- Only trouble takes it out of service, and it never goes back from an outage to `unknown`. New
  trouble starts the count over, unless both confirmations are later or it repeats a moved date.
- It's held just when a crew saw the power out and no crew saw it on later, and is then an outage.
- `as_of` and `source` come from a real observation, unless trouble was dated before 1970 or over an
  hour ahead.

## What's only tested
- Everything about calls and time is only tested. That covers retries, `--interval` and
  `--deadline`, hung feeds, stopping, and that each round sends a notice and goes on from the state
  that the last one left.
- So is reading the settings, the feeds' replies and what the desk types, and what `reports` prints.
- So is the update of the reports file: that it saves what the desk asked for, survives a power cut,
  and takes turns with other commands.
- The rest of what a region shows after a withdrawal is compared with slow models. That includes
  that none of its feed's trouble is lost, and whether it's an `outage` or `unknown`.
- Tests alone show that no crew name is published, that `as_of` is the latest confirmation, and that
  `source` is `feed` when both made the observation.
- That a late retry doesn't replace a newer notice is tested against a fake that follows the table
  above. It depends on the real service following that too.

The options, the limit on open files and the saved state are checked each time the worker starts.
The state counts as damaged if it keeps a confirmation that's no later than its region's last
trouble, or any for a region that's held.

## Working on it
Start with `Evidence.after` in src/region.stet, which decides a region's status, and with
`Worker.run_round` in src/worker.stet. A change has to pass `stet prove --thorough`, and then
`stet test --thorough --scripts`.

A module's tests lie beside it, or in the folder with its name, and make their observations with
src/samples.tests. Those in src/scenarios/ run the whole worker against fake services, with
simulated kills, power cuts, disk faults and lost or late calls.

The scripts in test/ run the built program over real sockets, with up to 5,000 feeds, and share
test/rig.py. A script is skipped if the machine lacks the open files, the `openssl` or the IPv6 that
it needs. No test has a host name with over two addresses, or a lookup that hangs.
