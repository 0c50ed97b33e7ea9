// Runs a Dispatch against the real world: one task reads announcements, and several make calls.
import io
import rate_limit
import sockets { SignalQueue }
import streams { LineReader }
import system
import tasks
import ./announcements
import ./conversation { Fate }
import ./dispatch { Dispatch }
import ./ledger { RecipientId }
import ./messaging { Request, Service }
import ./report { Report, names_all_owed, names_only_owed }

pub data Limits { parallel_calls: Size, rate: rate_limit.WindowLimit }

// Input may still be in the pipe at a shutdown. It's read until it goes quiet, or time is up.
const quiet_time = 100ms
const time_for_last_input = 1s

const byte_order_mark = "\u{feff}"

// Woken whenever a sender may have something new to do.
const changed = tasks.Notify.new()

// These methods can't wait, so no announcement lands in the middle of one.
shared port Desk = State {
  read_line,
  end_input,
  next_turn,
  start_call,
  settle,
  retry_later,
  report,
}

shared port Pace = rate_limit.Limiter

type State {
  dispatch: Dispatch,
  line_count: Int = 0,
  is_input_open: Bool = true,
  problems: List<Text> = [],
}
  // No step forgets a problem, or a key that has been used.
  claim every method {
    (old @problems).is_prefix_of(@problems) and @dispatch.follows(old @dispatch)
  }

type Turn = call(RecipientId) | wait(Duration) | finished
type InputStillComing {}

// Returns once the input has ended and every message is settled, or else once a signal has come
// and the calls under way have ended.
pub fn run(take start: Dispatch, service: Service, limits: Limits, signals: SignalQueue) -> Report {
  with Desk = State { dispatch: start }, Pace = rate_limit.Limiter.new(limits.rate) {
    // The reader outlasts the senders, so that the report allows for a last-minute venue change.
    tasks.cancel_when(
      () => tasks.cancel_when(
        () => tasks.each_index(limits.parallel_calls, _ => send_all(service)),
        () => if signals.next() is not none { log("stopping once the calls under way have ended") },
      ),
      () => {
        read_input()
        _ = tasks.sleep(forever)
      },
    )

    Desk.report()
  }
}

fn read_input() {
  // However the reading stops, the report is told whether anything was left unread.
  claim Desk.end_input.calls.size == 1
  claim before Desk.end_input(unread) { unread is not none or last read_lines returned _ }

  var lines = LineReader.new(system.no_limit)
  problem = read_to_end(edit lines) catch e {
    log("can't read more announcements: {e}")
    "the rest couldn't be read: {e}"
  }

  Desk.end_input(problem)
}

// Returns a problem for the report, if a shutdown leaves some of the input unread.
fn read_to_end(edit lines: LineReader) -> Text? {
  read_lines(edit lines, () => io.read_stdin_chunk()) catch io.Error { reason: :canceled, .. } {
    deadline = Clock.monotonic() + time_for_last_input
    read_lines(edit lines, () => read_late_chunk(deadline)) catch InputStillComing(_) {
      return "the rest wasn't read, after line {lines.number}"
    }

    log("stopped reading after {lines.number.with_noun("line", "lines")} of input")
  }

  none
}

fn read_lines<E>(edit lines: LineReader, source: fn() -> List<u8>? fails E) {
  while lines.next(source) {
    var line = lines.line()
    if lines.number == 1 { line = line.strip_prefix(byte_order_mark) else line }
    if Desk.read_line(line) is some(problem) { log(problem) }
  }
}

// Input that has gone quiet counts as ended, so a last line needs no newline.
fn read_late_chunk(deadline: MonotonicTime) -> List<u8>? {
  chunk = tasks.uncanceled(quiet_time, () => {
    io.read_stdin_chunk() catch io.Error { reason: :busy, .. } { none }
  })

  if chunk is not none and Clock.monotonic() > deadline { fail InputStillComing {} }
  chunk
}

fn send_all(service: Service) {
  // A sender calls once about each recipient that it's given, and about nobody else.
  claim before make_call(_, id) { last Desk.next_turn returned :call(given) and given == id }
  claim after Desk.next_turn returned :call(given) { make_call(id: given) called }
  claim before make_call(_, _) {
    make_call.calls.size < Desk.next_turn.calls.count(turn => turn.result is some(:call(_)))
  }

  // It only stops at a shutdown, or when there's nothing left to do.
  claim is_shutting_down returned true or Desk.next_turn returned :finished

  while not is_shutting_down() {
    match Desk.next_turn() {
      :call(id) => make_call(service, id)
      :wait(time) => _ = changed.wait(time)
      :finished => return
    }
  }
}

fn make_call(service: Service, id: RecipientId) {
  // Every call, whether it's a retry or a withdrawal, has a turn of the rate limit to itself.
  claim before Service.call(_, _) { rate_limit.wait_for_turn returned _ }
  claim Service.call.calls.size <= 1
  claim never uses network except [Service.call]

  // The request is this recipient's, and is written once the turn has come, unless a shutdown has.
  claim before Desk.start_call(started) { started == id and rate_limit.wait_for_turn returned _ }
  claim before Service.call(_, request) {
    last is_shutting_down returned false
      and last Desk.start_call returned some(written)
      and written == request
  }

  // A check that came before the wait would miss a shutdown during it.
  claim before is_shutting_down() { rate_limit.wait_for_turn returned _ }

  // The call is made, unless there's a shutdown or nothing left to say.
  claim Service.call called
    or rate_limit.wait_for_turn failed _
    or is_shutting_down returned true
    or Desk.start_call returned none

  // Once the call has ended, the recipient is handed back, with the service's own receipt or else
  // for another try.
  claim before Desk.settle(settled, fate) {
    settled == id and last Service.call returned :settled(receipt) and receipt == fate
  }

  claim before Desk.retry_later(retried, _) {
    retried == id and last Service.call returned :unknown(_)
  }

  claim Desk.settle.calls.size + Desk.retry_later.calls.size <= 1
  claim after Service.call returned _ { Desk.settle called or Desk.retry_later called }

  // The message is written after the wait, since the venue may change during it. Only a shutdown
  // ends the wait early, and then the singer is left for the report.
  rate_limit.wait_for_turn(Pace) catch _ { return }
  if is_shutting_down() { return }
  request = Desk.start_call(id) else return

  // A shutdown lets the call finish. The service's own timeout still limits it.
  match tasks.uncanceled(forever, () => service.call(request)) {
    :settled(fate) => {
      Desk.settle(id, fate)
      log("{request.to}: {fate.name}: {request.text}")
    }
    :unknown(failure) => {
      delay = Desk.retry_later(id, Random.below(1 << 30))
      log("{request.to}: no receipt, so the next try is due in {delay}: {failure.reason}")
      if failure.pause is some(time) {
        Pace.pause(time)
        log("pausing all calls for {time}, as the service asked")
      }
    }
  }
}

fn is_shutting_down() -> Bool { tasks.is_canceled() }

fn log(message: Str) { Log.line(system.unquoted_line(message)) }

spec fn State.has_same_input(self, earlier: State) -> Bool {
  @is_input_open == earlier.is_input_open and @problems == earlier.problems
}

// Returns what's wrong with the line, if it's refused.
fn State.read_line(edit self, line: [u8]) -> Text? {
  // A line is blank, or is acted on, or else changes nothing and is kept for the report.
  claim if line.trim().is_empty() {
    result is none and identical(@dispatch, old @dispatch)
  } else if announcements.parse(line) returns announcement
      and (old @dispatch).ledger.accepts(announcement) {
    result is none and @dispatch.ledger.is_after((old @dispatch).ledger, announcement)
  } else {
    result is not none and identical(@dispatch, old @dispatch)
  }

  claim @problems == if result is some(problem) { old @problems + [problem] } else { old @problems }
  claim @is_input_open == old @is_input_open

  @line_count += 1
  if line.trim().is_empty() { return none }

  @dispatch.announce(announcements.parse(line), Clock.monotonic()) catch e {
    problem = "line {@line_count}: {e.reason}"
    @problems.push(problem)
    return problem
  }

  changed.wake_all()
  none
}

fn State.end_input(edit self, take problem: Text?) {
  claim not @is_input_open and identical(@dispatch, old @dispatch)
  claim @problems == if problem is some(text) { old @problems + [text] } else { old @problems }

  @is_input_open = false
  if problem is some(text) { @problems.push(text) }
  changed.wake_all()
}

fn State.next_turn(edit self) -> Turn {
  // The senders only finish once the input has ended, and every singer has been told or refused.
  claim if result is :finished {
    not @is_input_open
      and every id: RecipientId { not @dispatch.ledger.has(id) or @dispatch.ledger.is_done(id) }
  }

  claim if result is :call(id) { not (old @dispatch).is_taken(id) and @dispatch.is_taken(id) }
  claim identical(@dispatch.ledger, (old @dispatch).ledger) and @has_same_input(old self)

  now = Clock.monotonic()
  if @dispatch.take_due(now) is some(id) { return :call(id) }
  if @dispatch.agenda.next_due() is some(due) { return :wait(due - now) }
  if @is_input_open or not @dispatch.agenda.is_empty() { return :wait(forever) }

  changed.wake_all()  // The other senders have finished too.
  :finished
}

fn State.start_call(edit self, id: RecipientId) -> Request? {
  claim (result is none) == (old @dispatch).ledger.is_done(id)
  claim if result is some(request) { request.to == @dispatch.ledger.recipient(id).singer.address }
  claim if result is some(request) { @dispatch.has_started(old @dispatch, id, request) }
  claim @dispatch.is_taken(id) == (result is not none)

  // Nobody counts as told by a call that has only started.
  claim @dispatch.ledger.recipient(id).conversation.confirmed
    == (old @dispatch).ledger.recipient(id).conversation.confirmed
  claim @dispatch.ledger.is_same_but_for((old @dispatch).ledger, id) and @has_same_input(old self)

  @dispatch.start_call(id)
}

fn State.settle(edit self, id: RecipientId, fate: Fate) {
  claim @dispatch.ledger.recipient(id).conversation
    .is_after_receipt((old @dispatch).ledger.recipient(id).conversation, fate)
  claim @dispatch.ledger.is_same_but_for((old @dispatch).ledger, id) and not @dispatch.is_taken(id)
  claim @has_same_input(old self)

  @dispatch.settle(id, fate, Clock.monotonic())
}

fn State.retry_later(edit self, id: RecipientId, chance: Int) -> Duration {
  claim @dispatch.agenda.has_moved((old @dispatch).agenda, id, :waiting)
  claim identical(@dispatch.ledger, (old @dispatch).ledger) and @has_same_input(old self)

  changed.wake_all()  // This sender may be busy with another call when the retry is due.
  @dispatch.retry_later(id, Clock.monotonic(), chance)
}

fn State.report(self) -> Report {
  claim names_all_owed(result.owed, @dispatch.ledger.rehearsals)
  claim names_only_owed(result.owed, @dispatch.ledger.rehearsals) and result.problems == @problems

  Report.new(@dispatch.ledger.rehearsals, @problems)
}
