# Notes

## Open questions
- **Should a second run carry on from the first?** The spec asks for a report at shutdown, and
  doesn't speak of restarts, so nothing is saved. A new run knows no earlier rehearsal: it refuses a
  venue change for one, and announcing it again notifies all of its singers again.
- **Does "exactly one correction" mean one for each change?** It's read that way. A singer who has
  already had a correction gets another if the venue changes again. Changes that come before their
  correction has gone out are folded into it.

## Rules that must always hold
1. If my notice hasn't gone out when the venue changes, I get only the new venue.
2. If I was told a venue that has since changed, I get exactly one correction, after that message.
3. I never get the same message twice, whatever times out or is tried again.
4. Nobody is silently dropped: when the command ends, every singer has been told the right venue or
   is named in the report.
5. A shutdown starts no new call, and lets the calls under way finish.
6. The messaging service is never called faster, or more at once, than the manager allowed.
