// What the manager is told when the command ends.
import printf
import ./conversation { last_venue }
import ./ledger { Recipient, Rehearsal }

// `problems` is about input that wasn't acted on, for which someone may be waiting too.
pub type Report { pub readonly owed: List<Text>, pub readonly problems: List<Text> }

spec fn is_told(recipient: Recipient, venue: Str) -> Bool {
  last_venue(recipient.conversation.confirmed) == venue and recipient.conversation.unsettled is none
}

pub fn Report.new(rehearsals: [Rehearsal], take problems: List<Text>) -> Report {
  // There's a line for each singer who isn't known to have a rehearsal's venue.
  claim result.owed.size == rehearsals.sum(rehearsal => {
    rehearsal.recipients.count(recipient => not is_told(recipient, rehearsal.venue))
  })

  var owed = List<Text>()
  for rehearsal in rehearsals {
    for recipient in rehearsal.owed() { owed.push(describe(rehearsal, recipient)) }
  }

  Report { owed, problems }
}

pub fn Report.is_all_clear(self) -> Bool { @owed.is_empty() and @problems.is_empty() }

pub fn Report.text(self) -> Text {
  var text = if @owed.is_empty() {
    "Nobody is owed a message.\n"
  } else {
    list("Still owed {@owed.size.with_noun("message", "messages")}", @owed)
  }

  if not @problems.is_empty() { text.add(list("Input that wasn't acted on", @problems)) }
  text
}

fn list(heading: Str, items: [Text]) -> Text {
  var text = "{heading}:\n"
  for item in items { text.add("- {printf.replace_control_chars(item)}\n") }

  text
}

// Says enough for the manager to pick up the phone and put it right.
fn describe(rehearsal: Rehearsal, recipient: Recipient) -> Text {
  Recipient { singer, conversation: so_far } = recipient
  var line = "{singer.name} ({singer.address}): {rehearsal.id} is at {rehearsal.venue}. "
  line.add(
    if so_far.told is some(venue) { "Last told {venue}." } else { "No notice is confirmed." }
  )
  if so_far.unsettled is some(message) {
    line.add(" A message naming {message.venue} may have arrived.")
  }

  if so_far.refused_venue is not none { line.add(" The service refused the last message.") }

  line
}
