# Notes

## Open questions
The spec is silent on these. Each says what the worker does until the owner decides.

- **Does a region that was never seen to be out need two confirmations too?** Yes. It's `unknown`
  until then, since a worker that has just started can't tell that there was no outage.
- **What does a date in the future mean?** Good service that's dated over 10 seconds ahead doesn't
  count. Trouble always counts, at its own date, but at most an hour ahead of when it was heard. So
  a feed whose clock runs fast can't clear an outage with its older reports, and one mistyped year
  holds an outage for an hour and not for ever.
- **Should a notice go out when the state can't be saved?** It doesn't, and the worker logs that and
  tries again in the next round. Otherwise a restart could forget a published outage. The cost is
  that the public notice isn't updated while the disk is full.

## Rules that must always hold
1. An old report of good service never clears an outage, even after a restart.
2. Service is restored only by two separate healthy observations, both recent and both later than
   the last report of trouble. The same one fetched twice counts once, and new trouble starts the
   count over.
3. Every notice lists every region. One that missed the deadline has its last known status, and is
   marked as unconfirmed.
4. A hung feed never holds the notice past the deadline, or keeps another feed from being heard.
5. A retried publication never replaces a newer one.
6. When told to stop, the worker cancels its calls and exits promptly.
