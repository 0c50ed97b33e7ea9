// Whose turn it is to be called. A recipient is in the agenda at most once, either waiting or
// taken by a sender, so two calls for one conversation never overlap.
import backoff
import ./ledger { RecipientId }

const first_retry_delay = 1s
const longest_retry_delay = 1m

// `order` keeps turns that are due together first come, first served.
data Turn { due: MonotonicTime, order: Int, recipient: RecipientId }

pub type Agenda {
  waiting: Heap<Turn> = Heap(),
  failures: Map<RecipientId, Int> = Map(),  // in a row, for everyone who is waiting or taken
  turn_count: Int = 0,
}

fn comes_before(a: Turn, b: Turn) -> Bool {
  a.due < b.due or (a.due == b.due and a.order < b.order)
}

pub fn Agenda.new() -> Agenda { Agenda {} }

// Returns true if nobody is waiting or taken.
pub fn Agenda.is_empty(self) -> Bool { @failures.is_empty() }

pub fn Agenda.next_due(self) -> MonotonicTime? { @waiting.peek()?.due }

// A recipient who is already waiting or taken keeps their place.
pub fn Agenda.add(edit self, recipient: RecipientId, now: MonotonicTime) {
  if @failures.has(recipient) { return }
  @failures[recipient] = 0
  @add_turn(recipient, now)
}

// The caller has to hand the recipient back, with `release` or `retry_later`.
pub fn Agenda.take_due(edit self, now: MonotonicTime) -> RecipientId? {
  if (try @next_due()) > now { return none }
  @waiting.pop(comes_before)?.recipient
}

pub fn Agenda.release(edit self, recipient: RecipientId) { @failures.swap_remove(recipient) }

// Returns the delay, which doubles with each failure. `chance` is a random number.
pub fn Agenda.retry_later(
  edit self,
  recipient: RecipientId,
  now: MonotonicTime,
  chance: Int,
) -> Duration {
  edit failures = @failures.get(recipient) else panic("a taken recipient is in the agenda")
  failures += 1
  delay = backoff.with_jitter(
    backoff.delay_after(failures, first_retry_delay, longest_retry_delay),
    chance,
  )
  @add_turn(recipient, now + delay)
  delay
}

fn Agenda.add_turn(edit self, recipient: RecipientId, due: MonotonicTime) {
  @turn_count += 1
  @waiting.push(Turn { due, order: @turn_count, recipient }, comes_before)
}
