// What one singer has been told about one rehearsal, and what to say next.
//
// A conversation has at most one message whose fate is unknown, and writes no other until the
// service has said what became of it. That's what keeps a correction from overtaking the notice
// that it corrects, or going to someone who never got that notice.

// A notice replaces nothing, and a correction replaces the venue that the singer was last told.
// `number` tells the messages of one conversation apart.
pub data Message { number: Int, venue: Text, replaces: Text? }

pub type Action = send | withdraw
pub data Call { action: Action, message: Message }

// What the service did with a message. The first call about it to arrive decides that for good.
pub type Fate = delivered | withdrawn | refused

pub type Conversation {
  pub readonly told: Text? = none,           // the venue in the last confirmed message
  pub readonly unsettled: Message? = none,   // the message that may or may not have arrived
  pub readonly refused_venue: Text? = none,  // set if the service refused the latest message
  pub readonly message_count: Int = 0,
  pub readonly confirmed: ProofOnly<List<Message>> = proof_only([]),
}
  claim @told == last_venue(@confirmed)
  claim every message in @confirmed { message.number <= @message_count }
  claim @message_count >= if @unsettled is none { 0 } else { 1 }

  // The singer's messages make sense, whether or not the unsettled one has arrived.
  claim makes_sense(@confirmed)
  claim if @unsettled is some(message) {
    message.number == @message_count and can_follow(@confirmed, message)
  }

pub spec fn last_venue(inbox: [Message]) -> Text? {
  if inbox.size == 0 { none } else { inbox[inbox.size - 1].venue }
}

// A message is news to the singer, and is a correction just if there's something to correct.
spec fn can_follow(inbox: [Message], message: Message) -> Bool {
  message.replaces == last_venue(inbox)
    and last_venue(inbox) != message.venue
    and every earlier in inbox { earlier.number < message.number }
}

// There's one notice, and then only corrections, each of the message before it.
spec fn makes_sense(inbox: [Message]) -> Bool {
  (inbox.size == 0 or inbox[0].replaces is none) and every i in 1..inbox.size {
    inbox[i].replaces == inbox[i - 1].venue
      and inbox[i].venue != inbox[i - 1].venue
      and inbox[i].number > inbox[i - 1].number
  }
}

pub spec fn Conversation.is_new(self) -> Bool {
  @confirmed.is_empty() and @unsettled is none and @refused_venue is none
}

pub fn Conversation.new() -> Conversation {
  claim result.is_new()

  Conversation {}
}

// Returns true unless the singer is known to have `venue` as their latest word.
pub fn Conversation.is_owed(self, venue: Str) -> Bool {
  claim result == not (last_venue(@confirmed) == venue and @unsettled is none)

  @told != venue or @unsettled is not none
}

// The singer is known to have this venue as their latest word, or else the service refused it.
pub spec fn Conversation.is_done(self, venue: Str) -> Bool {
  @unsettled is none and (last_venue(@confirmed) == venue or @refused_venue == venue)
}

// A singer whose message was refused is still owed it, but asking again wouldn't help.
pub fn Conversation.needs_call(self, venue: Str) -> Bool {
  claim result == not @is_done(venue)

  @unsettled is not none or (@told != venue and @refused_venue != venue)
}

// Returns the call to make now that the rehearsal is at `venue`. Until `settle` is called, every
// call is about the same message.
pub fn Conversation.next_call(edit self, venue: Str) -> Call? {
  claim (result is none)
    == (old @unsettled is none and (@told == venue or old @refused_venue == venue))
  claim @confirmed == old @confirmed
  claim @unsettled == result?.message
  claim @refused_venue is none or @refused_venue == old @refused_venue

  // A venue that's out of date is never sent, and a message that's still right is never withdrawn.
  claim if result is some(call) { (call.action is :send) == (call.message.venue == venue) }

  // A repeat is the very same message, and a new message has a number that none has had.
  claim if old @unsettled is some(message) { @unsettled == message }
  claim if old @unsettled is none and result is some(call) {
    call.action is :send and call.message.number > old @message_count
  }

  claim @message_count >= old @message_count

  if not @needs_call(venue) { return none }
  if @unsettled is some(message) {
    return Call { action: if message.venue == venue { :send } else { :withdraw }, message }
  }

  @message_count += 1
  message = Message { number: @message_count, venue, replaces: @told }
  @unsettled = message
  @refused_venue = none
  Call { action: :send, message }
}

// The message that was unsettled counts as told only if it was delivered, and as refused only if
// it was refused.
pub spec fn Conversation.is_after_receipt(self, earlier: Conversation, fate: Fate) -> Bool {
  message = earlier.unsettled else return false
  @unsettled is none
    and @message_count == earlier.message_count
    and @confirmed
      == (if fate is :delivered { earlier.confirmed + [message] } else { earlier.confirmed })
    and @refused_venue
      == (if fate is :refused { some(message.venue) } else { earlier.refused_venue })
}

// Records what the service says became of the unsettled message.
pub fn Conversation.settle(edit self, fate: Fate) {
  require @unsettled is not none
  claim @is_after_receipt(old self, fate)

  message = @unsettled.take() else panic("there's an unsettled message")
  match fate {
    :delivered => {
      @confirmed = proof_only(@confirmed + [message])
      @told = message.venue
    }
    :withdrawn => {}
    :refused => @refused_venue = message.venue
  }
}

// A refusal of the new venue is forgotten, and everything else is as it was.
pub spec fn Conversation.is_after_move(self, earlier: Conversation, venue: Str) -> Bool {
  @confirmed == earlier.confirmed
    and @unsettled == earlier.unsettled
    and @message_count == earlier.message_count
    and @refused_venue == if earlier.refused_venue == venue { none } else { earlier.refused_venue }
}

// Records that the rehearsal has moved to `venue`, which earns another try even if it was refused
// the last time that the rehearsal was there.
pub fn Conversation.note_move(edit self, venue: Str) {
  claim @is_after_move(old self, venue)

  if @refused_venue == venue { @refused_venue = none }
}
