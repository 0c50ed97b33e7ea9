# Rehearsal notice dispatcher

`rehearsals` reads a choir's roster and a stream of announcements, and notifies the sections that
each rehearsal is for through a messaging service. If the venue changes, singers whose notice hasn't
been delivered get only the new venue, and those who were told the old one get one correction.

## Try it

    stet release -o out/rehearsals
    python3 demo/service.py 8025 &
    export MESSAGING_URL=http://127.0.0.1:8025 MESSAGING_TOKEN=demo
    {
      sleep 1
      echo '{"type":"rehearsal","id":"mar-4","when":"4 March, 19:30","venue":"the crypt","sections":["alto","tenor"]}'
      sleep 1
      echo '{"type":"venue_change","id":"mar-4","venue":"the town hall"}'
    } | out/rehearsals demo/choir.csv --rate 1 --per 2s
    kill $!

Ann is told the crypt and then corrected. Bea and Cal hear only of the town hall.

## Using it

The roster is CSV with the columns `name`, `section` and `address`, and a row for each section that a
singer is in. Announcements come on standard input, one on each line, in the two forms above.

| Option | Default | |
|-|-|-|
| `--rate N`, `--per DURATION` | 5, 1s | the most calls to start in any such period |
| `--parallel N` | 4 | the most calls to have under way at once |
| `--timeout DURATION` | 10s | the time limit for each call |

It runs until the input has ended and every message is settled, or until Ctrl-C, SIGTERM or SIGHUP,
when it lets the calls under way finish. Progress goes to standard error, and a closing report to
standard output:

    Still owed 2 messages:
    - Ann (+447700900001): mar-4 is at the town hall. Last told the crypt.
    - Bea (+447700900002): mar-4 is at the town hall. No notice is confirmed. A message naming the crypt may have arrived.

It exits with 0 if nobody is owed anything, 1 if someone is or some input wasn't acted on, 2 if it
couldn't start, and 3 if the report couldn't be written. Nothing is saved, so a second run doesn't
know what the first one sent, and a run that's killed outright leaves only its progress lines.

## The messaging service

Every message has a key of its own, and every call has `Authorization: Bearer $MESSAGING_TOKEN`.

| Call | Asks the service to |
|-|-|
| `PUT /messages/KEY` with `{"to": ADDRESS, "text": TEXT}` | deliver this message |
| `DELETE /messages/KEY` | never deliver it, unless it already has |

**The first call to arrive for a key decides its state for good,** and every call for that key gets
that state as its receipt: a 2xx with `{"state": "delivered"}`, `"withdrawn"`, or `"refused"` if the
address can't be reached. Any other result leaves the message in doubt, and it's tried again.

A message in doubt is sent again under the same key while its venue is still right. Once it isn't,
the message is withdrawn, and the receipt says whether the singer needs a correction or a notice.

## What's proved, and what's tested

These are proved of the messages that are chosen for one singer about one rehearsal, supposing that
the service's receipts are true:
- The first one delivered is a notice. Each later one corrects the one before it, to another venue.
- A message is chosen for sending only if it has the current venue. While one is in doubt it stays
  as it was, and no other is written.
- There's a call to make unless the singer is known to have the current venue, or it was refused.
- The singer counts as owed unless they're known to have the current venue, and the report has as
  many entries as there are such cases.

It's also proved that the function that calls the service first waits for a turn from the rate
limiter, and makes at most one call with it.

The rest is only tested: reading the roster and the announcements, who is in a section, the keys and
the wording of messages and of the report, that each call gets made, that one singer's calls about a
rehearsal never overlap, retry timing, the limits' actual values, and shutdown. The tests try random
orders of events, run the whole command against a fake service with simulated faults, and run the
built program with 3,000 singers.
