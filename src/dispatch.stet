// The dispatcher's whole state, and each step that changes it. A sender calls `take_due`, then
// `start_call` once the rate limit lets it, and then `settle` or `retry_later`. Announcements may
// come between any two steps.
import ./agenda { Agenda }
import ./announcements { Announcement }
import ./conversation { Fate, Message }
import ./ledger { Ledger, Recipient, RecipientId }
import ./message_keys { keys_differ, message_key }
import ./messaging { Request }
import ./roster { Roster }

// A request that `start_call` returned, and the message that it was about.
data Started { id: RecipientId, message: Message, request: Request }

pub type Dispatch {
  run_id: Text,
  pub readonly ledger: Ledger,
  pub readonly agenda: Agenda,
  started: ProofOnly<List<Started>> = proof_only([]),
}
  // Nobody is dropped: whoever needs a call is waiting for their turn, or is with a sender.
  claim every id: RecipientId {
    if @agenda.status(id) is :absent {
      not @ledger.has(id) or @ledger.is_done(id)
    } else {
      @ledger.has(id)
    }
  }

  // Two different messages never share a key, so the service takes neither for a repeat. Every call
  // about one message has the same key, so it's delivered once.
  claim every a in @started {
    every b in @started {
      (a.request.key == b.request.key) == (a.id == b.id and a.message == b.message)
    }
  }

  claim every call in @started { is_made_from(call, @ledger, @run_id) }
  claim every method { (old @started).is_prefix_of(@started) }

// The request has its own recipient's address and name, and its own rehearsal's time. The number of
// its message is used up, and no other message has it.
spec fn is_made_from(call: Started, book: Ledger, run_id: Str) -> Bool {
  Started { id, message, request } = call
  if not book.has(id) { return false }
  rehearsal = book.rehearsals[id.rehearsal]
  Recipient { singer, conversation: so_far } = rehearsal.recipients[id.position]
  request.key == message_key(run_id, id, message.number)
    and request.to == singer.address
    and request.text == wording(singer.name, rehearsal.when, message)
    and 0 < message.number <= so_far.message_count
    and if so_far.unsettled is some(latest) and latest.number == message.number {
      latest == message
    }
}

pub spec fn Dispatch.is_taken(self, id: RecipientId) -> Bool { @agenda.status(id) is :taken }

// It has every request that `earlier` had started, so the claims on keys span both.
pub spec fn Dispatch.follows(self, earlier: Dispatch) -> Bool {
  earlier.started.is_prefix_of(@started)
}

// `start_call` has returned this request since `earlier`. It's about the message that's now
// unsettled, which it sends if that has the current venue, and otherwise withdraws.
pub spec fn Dispatch.has_started(
  self,
  earlier: Dispatch,
  id: RecipientId,
  request: Request,
) -> Bool {
  @ledger.recipient(id).conversation.unsettled is some(message)
    and @started == earlier.started + [Started { id, message, request }]
    and (request.action is :send) == (message.venue == @ledger.rehearsals[id.rehearsal].venue)
}

// The senders have the recipients that they had, except perhaps for this one.
spec fn Dispatch.has_same_taken(self, earlier: Dispatch, but: RecipientId?) -> Bool {
  every id: RecipientId { but == id or @is_taken(id) == earlier.is_taken(id) }
}

// `run_id` has to be unique, or the service would take this run's messages for another's repeats.
pub fn Dispatch.new(take singers: Roster, run_id: Str) -> Dispatch {
  claim result.ledger.roster == singers and result.ledger.rehearsals.is_empty()

  Dispatch { run_id, ledger: Ledger.new(singers), agenda: Agenda.new() }
}

pub fn Dispatch.announce(edit self, announcement: Announcement, now: MonotonicTime) {
  claim succeeds == (old @ledger).accepts(announcement)
  claim if succeeds {
    @ledger.is_after(old @ledger, announcement)
  } else {
    identical(self, old self)
  }

  claim @has_same_taken(old self, but: none)

  ids = @ledger.apply(announcement)
  for at, id in ids {
    invariant every other: RecipientId {
      @agenda.status(other)
        == if (old @agenda).status(other) is :absent
            and ids[..at].has(other)
            and not @ledger.is_done(other) {
              :waiting
            } else {
              (old @agenda).status(other)
            }
    }

    if @ledger.needs_call(id) { @agenda.add(id, now) }
  }
}

pub fn Dispatch.take_due(edit self, now: MonotonicTime) -> RecipientId? {
  // A sender only gets someone who needs a call, and whom no other sender has.
  claim if result is some(id) {
    not (old self).is_taken(id) and @is_taken(id) and not @ledger.is_done(id)
  }

  claim if result is none and @agenda.next_due() is some(due) { due > now }
  claim @has_same_taken(old self, but: result) and identical(@ledger, old @ledger)

  while @agenda.take_due(now) is some(id) {
    invariant every other: RecipientId {
      @agenda.status(other) == (old @agenda).status(other)
        or ((old @agenda).status(other) is :waiting
          and @agenda.status(other) is :absent
          and @ledger.is_done(other))
    }

    if @ledger.needs_call(id) { return id }

    // The venue changed back while they waited, so don't spend a turn of the rate limit on them.
    @agenda.release(id)
  }

  none
}

// Returns none, and hands the recipient back, if there's no longer anything to say.
pub fn Dispatch.start_call(edit self, id: RecipientId) -> Request? {
  require @agenda.status(id) is :taken
  claim (result is none) == (old @ledger).is_done(id)
  claim @is_taken(id) == (result is not none) and @has_same_taken(old self, but: id)
  claim @ledger.is_same_but_for(old @ledger, id)

  // Nobody counts as told by a call that has only started, and a message in doubt isn't replaced.
  spec was = (old @ledger).recipient(id).conversation
  claim @ledger.recipient(id).conversation.confirmed == was.confirmed
  claim was.unsettled is none or @ledger.recipient(id).conversation.unsettled == was.unsettled

  claim if result is some(request) { @has_started(old self, id, request) }

  call = @ledger.next_call(id) else {
    @agenda.release(id)
    return none
  }

  singer = @ledger.recipient(id).singer
  request = Request {
    action: call.action,
    key: message_key(@run_id, id, call.message.number),
    to: singer.address,
    text: wording(singer.name, @ledger.rehearsals[id.rehearsal].when, call.message),
  }

  prove every earlier in @started {
    if earlier.request.key == request.key {
      earlier.id == id and earlier.message.number == call.message.number
    }
  } by {
    keys_differ(@run_id, earlier.id, earlier.message.number, @run_id, id, call.message.number)
  }

  @started = proof_only(@started + [Started { id, message: call.message, request }])
  request
}

pub fn Dispatch.settle(edit self, id: RecipientId, fate: Fate, now: MonotonicTime) {
  claim @ledger.recipient(id).conversation
    .is_after_receipt((old @ledger).recipient(id).conversation, fate)
  claim @ledger.is_same_but_for(old @ledger, id)
  claim not @is_taken(id) and @has_same_taken(old self, but: id)

  @ledger.settle(id, fate)
  @agenda.release(id)

  // The venue may have changed since the message was written.
  if @ledger.needs_call(id) { @agenda.add(id, now) }
}

// Returns how long the recipient will wait. `chance` is a random number.
pub fn Dispatch.retry_later(
  edit self,
  id: RecipientId,
  now: MonotonicTime,
  chance: Int,
) -> Duration {
  claim @agenda.has_moved(old @agenda, id, :waiting) and identical(@ledger, old @ledger)

  @agenda.retry_later(id, now, chance)
}

fn wording(name: Str, when: Str, message: Message) -> Text {
  if message.replaces is some(old_venue) {
    "Hi {name}. Correction to the rehearsal ({when}): it's at {message.venue}, not {old_venue}."
  } else {
    "Hi {name}. There's a rehearsal ({when}): it's at {message.venue}."
  }
}
