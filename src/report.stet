// What the manager is told when the command ends.
import printf
import ./conversation { last_venue }
import ./ledger { Recipient, Rehearsal }

// `problems` is about input that wasn't acted on, for which someone may be waiting too.
pub type Report { pub readonly owed: List<Text>, pub readonly problems: List<Text> }

spec fn is_told(recipient: Recipient, venue: Str) -> Bool {
  last_venue(recipient.conversation.confirmed) == venue and recipient.conversation.unsettled is none
}

spec fn names(line: Str, rehearsal: Rehearsal, recipient: Recipient) -> Bool {
  singer = recipient.singer
  "{singer.name} ({singer.address}): {rehearsal.id} is at {rehearsal.venue}. ".bytes.is_prefix_of(
    line.bytes
  )
}

pub spec fn names_all_owed(lines: [Text], rehearsals: [Rehearsal]) -> Bool {
  every rehearsal in rehearsals {
    every recipient in rehearsal.recipients {
      is_told(recipient, rehearsal.venue) or any line in lines { names(line, rehearsal, recipient) }
    }
  }
}

pub spec fn names_only_owed(lines: [Text], rehearsals: [Rehearsal]) -> Bool {
  every line in lines {
    any rehearsal in rehearsals {
      any recipient in rehearsal.recipients {
        not is_told(recipient, rehearsal.venue) and names(line, rehearsal, recipient)
      }
    }
  }
}

pub fn Report.new(rehearsals: [Rehearsal], take problems: List<Text>) -> Report {
  // There's a line for each singer who isn't known to have a rehearsal's venue.
  claim result.owed.size == rehearsals.sum(rehearsal => {
    rehearsal.recipients.count(recipient => not is_told(recipient, rehearsal.venue))
  })

  // Each of them is named, with the rehearsal and its current venue, and nobody else is.
  claim names_all_owed(result.owed, rehearsals) and names_only_owed(result.owed, rehearsals)
  claim result.problems == problems

  var owed = List<Text>()
  for rehearsal in rehearsals { owed.append(lines_about(rehearsal)) }

  Report { owed, problems }
}

fn lines_about(rehearsal: Rehearsal) -> List<Text> {
  claim result.size
    == rehearsal.recipients.count(recipient => not is_told(recipient, rehearsal.venue))
  claim names_all_owed(result, [rehearsal]) and names_only_owed(result, [rehearsal])

  rehearsal.owed().map(recipient => describe(rehearsal, recipient))
}

pub fn Report.is_all_clear(self) -> Bool { @owed.is_empty() and @problems.is_empty() }

pub fn Report.text(self) -> Text {
  // Nothing is left out of what's printed.
  claim every item in @owed + @problems { result.contains(list_line(item)) }
  claim result.starts_with("Nobody is owed") == @owed.is_empty()

  var text = if @owed.is_empty() {
    "Nobody is owed a message.\n"
  } else {
    list("Still owed {@owed.size.with_noun("message", "messages")}", @owed)
  }

  if not @problems.is_empty() { text.add(list("Input that wasn't acted on", @problems)) }
  text
}

fn list(heading: Str, items: [Text]) -> Text {
  claim every item in items { result.contains(list_line(item)) }

  var text = "{heading}:\n"
  for item in items { text.add(list_line(item)) }

  text
}

fn list_line(item: Str) -> Text { "- {printf.replace_control_chars(item)}\n" }

// Says enough for the manager to pick up the phone and put it right.
fn describe(rehearsal: Rehearsal, recipient: Recipient) -> Text {
  claim names(result, rehearsal, recipient)

  Recipient { singer, conversation: so_far } = recipient
  var line = "{singer.name} ({singer.address}): {rehearsal.id} is at {rehearsal.venue}. "
  line.add(
    if so_far.told is some(venue) { "Last told {venue}." } else { "No notice is confirmed." }
  )
  if so_far.unsettled is some(message) {
    line.add(" A message naming {message.venue} may have arrived.")
  }

  if so_far.refused_venue is not none { line.add(" The service refused the last message.") }

  line
}
