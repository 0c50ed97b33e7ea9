// The dispatcher's whole state, and each step that changes it. A sender calls `take_due`, then
// `start_call` once the rate limit lets it, and then `settle` or `retry_later`. Announcements may
// come between any two steps.
import ./agenda { Agenda }
import ./announcements { Announcement }
import ./conversation { Fate, Message }
import ./ledger { Ledger, RecipientId }
import ./messaging { Request }
import ./roster { Roster }

pub type Dispatch { run_id: Text, pub readonly ledger: Ledger, pub readonly agenda: Agenda }
  // Nobody is dropped: whoever needs a call is waiting for their turn, or is with a sender.
  claim every id: RecipientId {
    if @agenda.status(id) is :absent {
      not @ledger.has(id) or @ledger.is_done(id)
    } else {
      @ledger.has(id)
    }
  }

pub spec fn Dispatch.is_taken(self, id: RecipientId) -> Bool { @agenda.status(id) is :taken }

// The senders have the recipients that they had, except perhaps for this one.
spec fn Dispatch.has_same_taken(self, earlier: Dispatch, but: RecipientId?) -> Bool {
  every id: RecipientId { but == id or @is_taken(id) == earlier.is_taken(id) }
}

// `run_id` has to be unique, or the service would take this run's messages for another's repeats.
pub fn Dispatch.new(take singers: Roster, run_id: Str) -> Dispatch {
  claim result.ledger.roster == singers and result.ledger.rehearsals.is_empty()

  Dispatch { run_id, ledger: Ledger.new(singers), agenda: Agenda.new() }
}

pub fn Dispatch.announce(edit self, announcement: Announcement, now: MonotonicTime) {
  claim succeeds == (old @ledger).accepts(announcement)
  claim if succeeds {
    @ledger.is_after(old @ledger, announcement)
  } else {
    identical(self, old self)
  }

  claim @has_same_taken(old self, but: none)

  ids = @ledger.apply(announcement)
  for at, id in ids {
    invariant every other: RecipientId {
      @agenda.status(other)
        == if (old @agenda).status(other) is :absent
            and ids[..at].has(other)
            and not @ledger.is_done(other) {
              :waiting
            } else {
              (old @agenda).status(other)
            }
    }

    if @ledger.needs_call(id) { @agenda.add(id, now) }
  }
}

pub fn Dispatch.take_due(edit self, now: MonotonicTime) -> RecipientId? {
  // A sender only gets someone who needs a call, and whom no other sender has.
  claim if result is some(id) {
    not (old self).is_taken(id) and @is_taken(id) and not @ledger.is_done(id)
  }

  claim if result is none and @agenda.next_due() is some(due) { due > now }
  claim @has_same_taken(old self, but: result) and identical(@ledger, old @ledger)

  while @agenda.take_due(now) is some(id) {
    invariant every other: RecipientId {
      @agenda.status(other) == (old @agenda).status(other)
        or ((old @agenda).status(other) is :waiting
          and @agenda.status(other) is :absent
          and @ledger.is_done(other))
    }

    if @ledger.needs_call(id) { return id }

    // The venue changed back while they waited, so don't spend a turn of the rate limit on them.
    @agenda.release(id)
  }

  none
}

// Returns none, and hands the recipient back, if there's no longer anything to say.
pub fn Dispatch.start_call(edit self, id: RecipientId) -> Request? {
  require @agenda.status(id) is :taken
  claim (result is none) == (old @ledger).is_done(id)
  claim @is_taken(id) == (result is not none) and @has_same_taken(old self, but: id)
  claim @ledger.is_same_but_for(old @ledger, id)

  call = @ledger.next_call(id) else {
    @agenda.release(id)
    return none
  }

  singer = @ledger.recipient(id).singer
  Request {
    action: call.action,
    key: "{@run_id}-{id.rehearsal}-{id.position}-{call.message.number}",
    to: singer.address,
    text: wording(singer.name, @ledger.rehearsals[id.rehearsal].when, call.message),
  }
}

pub fn Dispatch.settle(edit self, id: RecipientId, fate: Fate, now: MonotonicTime) {
  claim @ledger.recipient(id).conversation
    .is_after_receipt((old @ledger).recipient(id).conversation, fate)
  claim @ledger.is_same_but_for(old @ledger, id)
  claim not @is_taken(id) and @has_same_taken(old self, but: id)

  @ledger.settle(id, fate)
  @agenda.release(id)

  // The venue may have changed since the message was written.
  if @ledger.needs_call(id) { @agenda.add(id, now) }
}

// Returns how long the recipient will wait. `chance` is a random number.
pub fn Dispatch.retry_later(
  edit self,
  id: RecipientId,
  now: MonotonicTime,
  chance: Int,
) -> Duration {
  claim @agenda.has_moved(old @agenda, id, :waiting) and identical(@ledger, old @ledger)

  @agenda.retry_later(id, now, chance)
}

fn wording(name: Str, when: Str, message: Message) -> Text {
  if message.replaces is some(old_venue) {
    "Hi {name}. Correction to the rehearsal ({when}): it's at {message.venue}, not {old_venue}."
  } else {
    "Hi {name}. There's a rehearsal ({when}): it's at {message.venue}."
  }
}
