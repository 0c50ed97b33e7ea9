// The dispatcher's whole state, and each step that changes it. A sender calls `take_due`, then
// `start_call` once the rate limit lets it, and then `settle` or `retry_later`. Announcements may
// come between any two steps.
import ./agenda { Agenda }
import ./announcements { Announcement }
import ./conversation { Fate, Message }
import ./ledger { Ledger, RecipientId }
import ./messaging { Request }
import ./roster { Roster }

pub type Dispatch { run_id: Text, pub readonly ledger: Ledger, pub readonly agenda: Agenda }

// `run_id` has to be unique, or the service would take this run's messages for another's repeats.
pub fn Dispatch.new(take singers: Roster, run_id: Str) -> Dispatch {
  Dispatch { run_id, ledger: Ledger.new(singers), agenda: Agenda.new() }
}

pub fn Dispatch.announce(edit self, announcement: Announcement, now: MonotonicTime) {
  for id in @ledger.apply(announcement) { @add_if_needed(id, now) }
}

pub fn Dispatch.take_due(edit self, now: MonotonicTime) -> RecipientId? {
  while @agenda.take_due(now) is some(id) {
    if @ledger.needs_call(id) { return id }

    // The venue changed back while they waited, so don't spend a turn of the rate limit on them.
    @agenda.release(id)
  }

  none
}

// Returns none, and hands the recipient back, if there's no longer anything to say.
pub fn Dispatch.start_call(edit self, id: RecipientId) -> Request? {
  call = @ledger.next_call(id) else {
    @agenda.release(id)
    return none
  }

  singer = @ledger.recipient(id).singer
  Request {
    action: call.action,
    key: "{@run_id}-{id.rehearsal}-{id.position}-{call.message.number}",
    to: singer.address,
    text: wording(singer.name, @ledger.rehearsals[id.rehearsal].when, call.message),
  }
}

pub fn Dispatch.settle(edit self, id: RecipientId, fate: Fate, now: MonotonicTime) {
  @ledger.settle(id, fate)
  @agenda.release(id)
  @add_if_needed(id, now)  // The venue may have changed since the message was written.
}

// Returns how long the recipient will wait. `chance` is a random number.
pub fn Dispatch.retry_later(
  edit self,
  id: RecipientId,
  now: MonotonicTime,
  chance: Int,
) -> Duration {
  @agenda.retry_later(id, now, chance)
}

fn Dispatch.add_if_needed(edit self, id: RecipientId, now: MonotonicTime) {
  if @ledger.needs_call(id) { @agenda.add(id, now) }
}

fn wording(name: Str, when: Str, message: Message) -> Text {
  if message.replaces is some(old_venue) {
    "Hi {name}. Correction to the rehearsal ({when}): it's at {message.venue}, not {old_venue}."
  } else {
    "Hi {name}. There's a rehearsal ({when}): it's at {message.venue}."
  }
}
