# Rehearsal notice dispatcher

`rehearsals` reads a choir's roster and a stream of announcements, and notifies the sections that
each rehearsal is for through a messaging service. If the venue changes, singers whose notice hasn't
gone out get only the new venue, and those who were told the old one get one correction.

## Try it

    stet release -o out/rehearsals
    python3 demo/service.py 8025 &
    export MESSAGING_URL=http://127.0.0.1:8025 MESSAGING_TOKEN=demo
    {
      sleep 1
      echo '{"type":"rehearsal","id":"mar-4","when":"4 March, 19:30","venue":"the crypt","sections":["alto","tenor"]}'
      sleep 1
      echo '{"type":"venue_change","id":"mar-4","venue":"the town hall"}'
    } | out/rehearsals demo/choir.csv --rate 1 --per 2s
    kill $!

Ann is told the crypt and then corrected. Bea and Cal hear only of the town hall.

## Using it

The roster is CSV with the columns `name`, `section` and `address`, and a row for each section that a
singer is in. Announcements come on standard input, one on each line, in the two forms above.

| Option | Default | |
|-|-|-|
| `--rate N`, `--per DURATION` | 5, 1s | the most calls to start in any such period |
| `--parallel N` | 4 | the most calls to have under way at once |
| `--timeout DURATION` | 10s | the time limit for each call |

`--rate` counts calls as they start. If connecting to the service takes more than a tenth of
`--per`, or more than a second, add that time to `--per`, or the service may see too many at once.

It runs until the input has ended and every message is settled, or until Ctrl-C, SIGTERM or SIGHUP,
when it lets the calls under way finish. Progress goes to standard error, and a closing report to
standard output:

    Still owed 2 messages:
    - Ann (+447700900001): mar-4 is at the town hall. Last told the crypt.
    - Bea (+447700900002): mar-4 is at the town hall. No notice is confirmed. A message naming the crypt may have arrived.

It exits with 0 if nobody is owed anything, 1 if someone is or some input wasn't acted on, 2 if it
couldn't start, and 3 if the report couldn't be written. Nothing is saved, so a second run doesn't
know what the first one sent, and a run that's killed outright leaves only its progress lines.

## The messaging service

Every message has a key of its own, and every call has `Authorization: Bearer $MESSAGING_TOKEN`.

| Call | Asks the service to |
|-|-|
| `PUT /messages/KEY` with `{"to": ADDRESS, "text": TEXT}` | deliver this message |
| `DELETE /messages/KEY` | never deliver it, unless it already has |

**The first call to arrive for a key decides its state for good,** and every call for that key gets
that state as its receipt: a 2xx with `{"state": "delivered"}`, `"withdrawn"`, or `"refused"` if the
address can't be reached. Any other result leaves the message in doubt, and it's tried again.

A message in doubt is sent again under the same key while its venue is still right. Once it isn't,
the message is withdrawn, and the receipt says whether the singer needs a correction or a notice.

## What's proved, and what's tested

The proofs suppose that the service's receipts are true, and that the code that builds a key or a
text returns. `stet prove --list-claims` lists the claims.

**Who is notified.** Each row of the roster puts its singer in its section. A rehearsal is for
exactly the singers of its sections, once each. A venue change moves its own rehearsal and no other.
A rehearsal is accepted just if its id is new and its sections are in the roster, and a venue change
just if its id is known. A refused line changes no rehearsal, and is kept for the report. Reading
the CSV and the JSON, and which spellings count as the same, are only tested.

**What one singer is sent about one rehearsal.**
- The first message delivered is a notice. Each later one corrects the one before it, to another
  venue.
- A message is chosen for sending only if it has the current venue. While one is in doubt it stays
  as it was, and no other is written.
- There's a call to make unless the singer is known to have the current venue, or it was refused
  since the rehearsal last moved.
- Each request has that singer's address. A message is sent by PUT and withdrawn by DELETE. Its
  wording, and the path and body that carry it, are only tested.

**Keys.** Two requests in a run have the same key just if they're about the same message. Runs with
different ids share no key. That each run draws a new id is only tested.

**Nobody is dropped.** Whoever needs a call has exactly one turn coming, or is with a sender. Short
of a shutdown, the senders only finish once the input has ended and every singer has been told or
refused. That a sleeping sender is woken, so that each turn does come, is only tested. If reading
the input fails or is cut off, that's kept for the report. Splitting it into lines, and telling at a
shutdown whether more is coming, are only tested.

**Senders.**
- A sender is never given a singer whom another has for the same rehearsal. It makes one call about
  them, unless there's a shutdown or nothing left to say, and only hands them back once that call
  has ended. That a singer who is called or handed back was given out is checked at run time.
- A receipt in a 2xx response settles a message, and nothing else does. It settles the one
  conversation that the call was about, as the receipt says.
- Each call first waits for a turn from the rate limiter, then checks for a shutdown, and is a
  single attempt. Nothing else in the program uses the network.

These are proved of each sender and of each step that it takes. Several senders running together,
the limits' values and defaults, retry timing, and holding back calls after a 429 or a `Retry-After`
are only tested.

**The report.** It has an entry for each singer who isn't known to have a rehearsal's current venue,
and no others. Each begins with their name and address, the rehearsal and that venue. Given the
report, all of it is written or the exit code is 3, and the code is otherwise 0 just if nobody is
owed and no input is listed. The rest of an entry's wording, and how it's printed as a line, are
only tested. So is the shutdown: that a signal reaches the senders, lets their calls finish and
leads to the report.

It isn't proved that the program never panics, and a panic would lose the report.

The tests try random orders of events, run the whole command against a fake service with generated
limits and simulated faults, and run the built program with 3,000 singers.
