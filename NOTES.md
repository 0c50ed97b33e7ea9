# Notes

## Open questions
- **Must the rate hold as calls arrive, or as they start?** It's kept as they start, with a margin
  for delays. If connecting takes longer than the margin, the first calls arrive close to the next
  ones: with the defaults and a 150 ms TLS handshake, the service gets 9 calls in one second, not 5.
  Adding that delay to `--per` avoids it. The alternative is to count each call until `--per` after
  it ends, which holds for any call that's answered, but lets slow calls hold up the rest.
- **May a roster's cell name several sections?** It may not, so `"alto, tenor"` is one section of
  that name. Like a singer whose section is misspelled, that singer isn't called with the altos, and
  isn't in the report. The alternative is to split such a cell, or to refuse it.
- **Should a second run carry on from the first?** The spec asks for a report at shutdown, and
  doesn't speak of restarts, so nothing is saved. A new run knows no earlier rehearsal: it refuses a
  venue change for one, and announcing it again notifies all of its singers again.
- **Does "exactly one correction" mean one for each change?** It's read that way. A singer who has
  already had a correction gets another if the venue changes again. Changes that come before their
  correction has gone out are folded into it.

## Rules that must always hold
1. If my notice hasn't gone out when the venue changes, I get only the new venue.
2. If I was told a venue that has since changed, I get exactly one correction, after that message.
3. I never get the same message twice, whatever times out or is tried again.
4. Nobody is silently dropped: when the command ends, every singer has been told the right venue or
   is named in the report.
5. A shutdown starts no new call, and lets the calls under way finish.
6. Calls never start faster, or are under way more at once, than the manager allowed.

## Other rules
- A call with no receipt is tried again after 1 s, doubling up to 1 minute, less up to half at
  random. It's never given up on, even after a 401, so only a signal ends a run whose service is down.
- A `Retry-After` on a response with no receipt holds back all calls for that long, up to a day,
  unless it's a 2xx that was cut short. A 429 without one holds them back for 1 s.
- Retries and withdrawals count against the rate. Each call counts for a tenth longer than `--per`,
  or 1 s longer if that's less, to allow for delays in the network.
- A venue change takes effect when its line is read, and calls go on while earlier lines are read.
- A singer who is already waiting on the rate limit uses up a turn, even if the venue changes back
  and leaves nothing to say.
- Singers are called first come, first served, so a correction waits behind notices already queued.
- If the venue changes back before a singer's correction has gone out, or in time to withdraw it,
  they get nothing. If it turns out to have arrived, they get another.
- A refused message isn't tried again unless the venue changes. The singer is reported as owed.
- Rows with the same name and address are one singer, who gets one notice however many of their
  sections are called. Names and sections ignore case. Ids, venues and addresses don't. Spaces
  around any of them are dropped.
- A roster with no singers, or with a row that lacks a name, a section or an address, is refused.
- An announcement is refused whole if it's malformed, has an unknown field, names a section that
  isn't in the roster, announces an id again, or moves an unknown one. It's logged at once and
  listed in the report, and later lines still count. Blank lines are skipped.
- After a signal and the last call, input is read until it has been quiet for 100 ms, so that the
  report covers it. That counts as its end, so the last line needs no newline. If it's still coming
  after 1 s, the report says that the rest wasn't read. Further signals are ignored.
- If the report can't be written to standard output, it's printed on standard error.
