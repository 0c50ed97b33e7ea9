// Whose turn it is to be called. A recipient is in the agenda at most once, either waiting or
// taken by a sender, so two calls for one conversation never overlap.
import backoff
import ./ledger { RecipientId }

const first_retry_delay = 1s
const longest_retry_delay = 1m

pub type Status = absent | waiting | taken

// `order` keeps turns that are due together first come, first served.
data Turn { due: MonotonicTime, order: Int, recipient: RecipientId }

// `failures` counts the calls in a row that got no receipt.
data Entry { is_taken: Bool = false, failures: Int = 0 }

pub type Agenda {
  waiting: Heap<Turn> = Heap(),
  entries: Map<RecipientId, Entry> = Map(),  // for everyone who is waiting or taken
  turn_count: Int = 0,
}
  // Whoever is waiting has exactly one turn coming, and nobody else has any.
  claim every id: RecipientId {
    @waiting.items().count(turn => turn.recipient == id)
      == if @status(id) is :waiting { 1 } else { 0 }
  }

  claim is_heap(@waiting.items(), comes_before)

fn comes_before(a: Turn, b: Turn) -> Bool {
  a.due < b.due or (a.due == b.due and a.order < b.order)
}

pub fn Agenda.new() -> Agenda {
  claim every id: RecipientId { result.status(id) is :absent }

  Agenda {}
}

pub fn Agenda.status(self, recipient: RecipientId) -> Status {
  entry = @entries.get(recipient) else return :absent
  if entry.is_taken { :taken } else { :waiting }
}

// The recipient now has this status, and everyone else has the one that they had.
pub spec fn Agenda.has_moved(self, earlier: Agenda, recipient: RecipientId, to: Status) -> Bool {
  every id: RecipientId {
    @status(id) == if id == recipient { to } else { earlier.status(id) }
  }
}

pub fn Agenda.is_empty(self) -> Bool {
  claim result == every id: RecipientId { @status(id) is :absent }

  @entries.is_empty()
}

pub fn Agenda.next_due(self) -> MonotonicTime? {
  claim (result is none) == every id: RecipientId { @status(id) is not :waiting }
  claim if result is some(due) {
    every turn in @waiting.items() { due <= turn.due }
  }

  @waiting.peek()?.due
}

pub fn Agenda.add(edit self, recipient: RecipientId, now: MonotonicTime) {
  // A recipient who is already waiting or taken keeps their place.
  claim if (old self).status(recipient) is :absent {
    @has_moved(old self, recipient, :waiting)
  } else {
    identical(self, old self)
  }

  if @entries.has(recipient) { return }
  @entries[recipient] = Entry {}
  add_turn(edit @waiting, edit @turn_count, recipient, now)
}

// The caller has to hand the recipient back, with `release` or `retry_later`.
pub fn Agenda.take_due(edit self, now: MonotonicTime) -> RecipientId? {
  claim (result is none) == every turn in (old @waiting).items() { turn.due > now }

  // Nobody is handed to a second sender while the first still has them.
  claim if result is some(id) {
    (old self).status(id) is :waiting and @has_moved(old self, id, :taken)
  } else {
    identical(self, old self)
  }

  if (try @next_due()) > now { return none }
  recipient = (try @waiting.pop(comes_before)).recipient
  @entries[recipient].is_taken = true
  recipient
}

pub fn Agenda.release(edit self, recipient: RecipientId) {
  require @status(recipient) is :taken
  claim @has_moved(old self, recipient, :absent)

  @entries.swap_remove(recipient)
}

// Returns the delay, which doubles with each failure. `chance` is a random number.
pub fn Agenda.retry_later(
  edit self,
  recipient: RecipientId,
  now: MonotonicTime,
  chance: Int,
) -> Duration {
  require @status(recipient) is :taken
  claim @has_moved(old self, recipient, :waiting)

  failures = @entries[recipient].failures + 1
  @entries[recipient] = Entry { failures }
  delay = backoff.with_jitter(
    backoff.delay_after(failures, first_retry_delay, longest_retry_delay),
    chance,
  )
  add_turn(edit @waiting, edit @turn_count, recipient, now + delay)
  delay
}

fn add_turn(
  edit waiting: Heap<Turn>,
  edit turn_count: Int,
  recipient: RecipientId,
  due: MonotonicTime,
) {
  turn_count += 1
  waiting.push(Turn { due, order: turn_count, recipient }, comes_before)
}
