// A fake of the messaging service, and of the phones that it delivers to. It's written from
// README.md, and checks the singers' rules as each message arrives.

pub type Phones {
  pub refused_addresses: List<Text> = [],
  states: Map<Text, Text> = Map(),                // by key
  texts: Map<Text, Text> = Map(),                 // by key
  venues: Map<(Text, Text), List<Text>> = Map(),  // by address and the rehearsal's time
}

pub fn Phones.new() -> Phones { Phones {} }

// Returns the state in the receipt.
pub fn Phones.send(edit self, key: Str, to: Str, text: Str) -> Text {
  // A key is never used for two different messages.
  expect @texts.get_or_insert(key, "{to} {text}") == "{to} {text}"

  if not @states.has(key) {
    is_refused = @refused_addresses.has(to)
    @states[key] = if is_refused { "refused" } else { "delivered" }
    if not is_refused { @deliver(to, text) }
  }

  @states[key]
}

pub fn Phones.withdraw(edit self, key: Str) -> Text { @states.get_or_insert(key, "withdrawn") }

// Returns every venue that this phone was given for a rehearsal, in order.
pub fn Phones.venues_told(self, address: Str, when: Str) -> List<Text> {
  @venues.get((Text(address), Text(when))) else []
}

fn Phones.deliver(edit self, to: Str, text: Str) {
  (venue, corrected) = between(text, "it's at ", ".").cut_text(", not ")
  edit told = @venues.get_or_insert((Text(to), Text(between(text, "(", ")"))), [])

  // The first message is a notice. Each later one corrects the one before, and says something new.
  expect text.contains("Correction") == not told.is_empty()
  expect corrected == told.last() and corrected != venue
  told.push(venue)
}

pub fn between(text: Str, start: Str, end: Str) -> Str {
  rest = text.cut_text(start).1 else panic("\"{start}\" isn't in \"{text}\"")
  rest.cut_text(end).0
}
