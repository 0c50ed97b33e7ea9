// These tests run the real main against a fake service, on a simulated network and clock.
import json
import sim
import unix
import server/scenarios {
  Behavior, CommandResult, FakeResponse, HostProcess, PeerRequest, Peers, checkpoint, peer_address,
  run_command, set_peer, set_peer_behavior, start_command, wait,
}
import ./phones { Phones }
import ./samples

with scenarios

// ## The fake service

// It acts on a call at once, and answers after `reply_delay`.
shared type FakeService {
  phones: Phones,
  reply_delay: Duration = 0s,
  arrivals: List<Moment> = [],
  sends: List<(Text, Moment)> = [],  // the address in each PUT, and when it arrived
}

FakeService is Peers {
  fn respond(edit self, request: PeerRequest) -> FakeResponse {
    expect request.header("authorization") == "Bearer placeholder-token"
    @arrivals.push(request.at)
    state = match request.route {
      ["PUT", "messages", key] => {
        @sends.push((request.text_at("to"), request.at))
        @phones.send(key, request.text_at("to"), request.text_at("text"))
      }
      ["DELETE", "messages", key] => @phones.withdraw(key)
      else => return FakeResponse { status: 404 }
    }

    FakeResponse { body: json.object().put("state", state).finish(), delay_ms: @reply_delay.ms() }
  }
}

with Peers = FakeService { phones: Phones.new() }

// Returns the venues that Ann, Bea, Cal and Dov were each given for Monday.
fn told() -> List<Text> {
  ["+441", "+442", "+443", "+444"].map(
    address => Peers.phones.venues_told(address, "monday").join(" ")
  )
}

// ## Running the command

const everyone = `{"type":"rehearsal","id":"r1","when":"monday","venue":"crypt","sections":["alto","tenor","bass"]}`
const altos = `{"type":"rehearsal","id":"r1","when":"monday","venue":"crypt","sections":["alto"]}`
const all_clear = "Nobody is owed a message.\n"

fn move_to(venue: Str) -> Text {
  "\{\"type\":\"venue_change\",\"id\":\"r1\",\"venue\":\"{venue}\"\}"
}

fn with_service(scene: fn()) {
  variables: [Str] = ["MESSAGING_URL={peer_address("texts")}", "MESSAGING_TOKEN=placeholder-token"]
  files: [(Str, [u8])] = [("choir.csv", samples.roster_csv), ("empty.csv", "name,section,address")]
  scenarios.run(main, autostart: false, settings: variables, files: files, scene)
}

fn announce(command: HostProcess, line: Str) { command.type_text("{line}\n") }

// Announces this many rehearsals, each for all four singers.
fn announce_days(command: HostProcess, count: Int) {
  for day in 0..count {
    announce(command, everyone.replace("r1", "r{day}").replace("monday", "day {day}"))
  }
}

// Expects that the calls came `count` at a time, with `period` from each burst to the next.
fn expect_bursts(count: Int, period: Duration) {
  times = Peers.arrivals
  expect times[count - 1] - times[0] < 50ms
  for i in count..times.size {
    expect period - 20ms <= times[i] - times[i - count] <= period + 20ms
  }
}

fn expect_all_clear(command: HostProcess) {
  command.close_input()
  expect command.wait_for_exit(10m) == 0
  expect command.stdout() == all_clear
}

// ## Notices and corrections

test "only the announced sections are told" {
  with_service(() => {
    since = checkpoint()
    run = run_command("choir.csv", input: "\n{altos}\n")
    expect run.exit_code == 0 and run.stdout == all_clear
    expect told() == ["crypt", "crypt", "", ""]
    expect run.stderr.contains(
      "+441: delivered: Hi Ann. There's a rehearsal (monday): it's at crypt."
    )
    expect not since.was_logged("placeholder-token")
  })
}

test "a change corrects those who were told or being told, and the rest get only the new venue" {
  with_service(() => {
    Peers.reply_delay = 2s
    command = start_command("choir.csv --parallel 1")
    announce(command, everyone)
    wait(3s)  // Ann's call has ended, and Bea's is under way.
    announce(command, move_to("hall"))
    expect_all_clear(command)
    expect told() == ["crypt hall", "crypt hall", "hall", "hall"]
  })
}

test "a notice that timed out but arrived isn't delivered again" {
  with_service(() => {
    Peers.reply_delay = 5s
    command = start_command("choir.csv --timeout 1s")
    announce(command, altos)
    wait(20s)
    Peers.reply_delay = 0s
    expect_all_clear(command)
    expect Peers.arrivals.size >= 6 and told() == ["crypt", "crypt", "", ""]
  })
}

test "a notice that timed out is corrected only if it arrived" {
  with_service(() => {
    has_arrived = each(true, false)
    if has_arrived { Peers.reply_delay = 5s } else { set_peer("texts", each(:stall, :slow(20s))) }
    command = start_command("choir.csv --timeout 1s")
    announce(command, altos)
    wait(1200ms)

    announce(command, move_to("hall"))
    Peers.reply_delay = 0s
    set_peer("texts", :ok)
    expect_all_clear(command)
    wait(30s)  // A slow notice reaches the service only now.
    venues = if has_arrived { "crypt hall" } else { "hall" }
    expect told() == [venues, venues, "", ""]
  })
}

test "a second run's notices aren't taken for repeats of the first's" {
  with_service(() => {
    for day in ["monday", "friday"] {
      run = run_command("choir.csv", input: altos.replace("monday", day))
      expect run.exit_code == 0 and run.stdout == all_clear
      expect ["+441", "+442"].all(address => Peers.phones.venues_told(address, day) == ["crypt"])
    }
  })
}

test "a failing service is tried until it recovers" {
  with_service(() => {
    set_peer("texts", each(:down, :drop, :status(500), :status(401)))
    command = start_command("choir.csv")
    announce(command, altos)
    command.close_input()
    wait(5m)
    expect command.exit_code() is none and command.stderr().contains("+441: no receipt")

    set_peer("texts", :ok)
    expect command.wait_for_exit(61s) == 0 and told() == ["crypt", "crypt", "", ""]
  })
}

test "calls that failed together are tried again within a second, and not all together" {
  with_service(() => {
    Peers.reply_delay = 5s
    command = start_command("choir.csv --timeout 2s")
    announce(command, everyone)
    wait(1s)
    Peers.reply_delay = 0s
    expect_all_clear(command)

    times = Peers.arrivals
    expect times.size == 8 and times[7] - times[4] > 20ms
    expect times[4..].all(time => 2480ms <= time - times[0] <= 3020ms)
  })
}

test "several calls are under way at once, but no more than --parallel" {
  with_service(() => {
    Peers.reply_delay = 2s
    command = start_command("choir.csv --parallel 3")
    announce(command, everyone)
    wait(1500ms)
    expect Peers.arrivals.size == 3
    expect_all_clear(command)
  })
}

// ## The defaults

test "by default, four calls are under way at once" {
  with_service(() => {
    Peers.reply_delay = 8s
    command = start_command("choir.csv")
    announce_days(command, 2)
    wait(7s)
    expect Peers.arrivals.size == 4
    expect_all_clear(command)
  })
}

test "by default, five calls start in a second" {
  with_service(() => {
    command = start_command("choir.csv")
    announce_days(command, 4)
    expect_all_clear(command)
    expect Peers.arrivals.size == 16
    expect_bursts(5, 1100ms)
  })
}

test "by default, a call is given ten seconds" {
  with_service(() => {
    is_in_time = each(true, false)
    Peers.reply_delay = if is_in_time { 9900ms } else { 10100ms }
    command = start_command("choir.csv")
    announce(command, altos)
    wait(1s)
    Peers.reply_delay = 0s
    expect_all_clear(command)
    expect Peers.arrivals.size == if is_in_time { 2 } else { 4 }
  })
}

// ## The rate limit

test "notices, retries and withdrawals all count against --rate" {
  with_service(() => {
    Peers.reply_delay = 5s
    command = start_command("choir.csv --rate 3 --per 10s --timeout 1s")
    announce(command, everyone)
    wait(15s)
    announce(command, move_to("hall"))
    wait(15s)
    Peers.reply_delay = 0s
    expect_all_clear(command)

    times = Peers.arrivals
    expect times.size >= 16 and times[2] - times[0] < 1s
    expect every i in 3..times.size { times[i] - times[i - 3] >= 10s }
  })
}

test "a call counts for a tenth longer than --per, but at most a second longer" {
  with_service(() => {
    (per, period) = each((5s, 5500ms), (1m, 61s))
    command = start_command("choir.csv --rate 2 --per {per}")
    announce_days(command, 2)
    expect_all_clear(command)
    expect Peers.arrivals.size == 8
    expect_bursts(2, period)
  })
}

test "a correction that's no longer needed doesn't use up a turn" {
  with_service(() => {
    command = start_command("choir.csv --rate 4 --per 10s")
    announce(command, everyone)
    wait(1m)
    announce(command, "{move_to("hall")}\n{move_to("crypt")}")
    wait(1s)
    announce_days(command, 1)
    wait(1s)
    expect Peers.arrivals.size == 8 and told() == ["crypt", "crypt", "crypt", "crypt"]
    expect_all_clear(command)
  })
}

test "a notice that's held up by the rate limit has the new venue" {
  with_service(() => {
    command = start_command("choir.csv --rate 1 --per 10s")
    announce(command, everyone)
    wait(5s)
    announce(command, move_to("hall"))
    expect_all_clear(command)
    expect told() == ["crypt hall", "hall", "hall", "hall"]
  })
}

test "Retry-After holds back every call" {
  with_service(() => {
    response = each(429, 503)
    set_peer_behavior("texts", Behavior {
      response: :status(response),
      headers: [("retry-after", "30")],
    })

    command = start_command("choir.csv --parallel 1")
    announce(command, everyone)
    wait(500ms)
    set_peer("texts", :ok)
    wait(29s)
    expect Peers.arrivals.is_empty()

    wait(2s)
    expect told() == ["crypt", "crypt", "crypt", "crypt"]
    expect_all_clear(command)
  })
}

test "Retry-After holds back every call, even if the rest of the response never comes" {
  with_service(() => {
    set_peer_behavior("texts", Behavior {
      response: :status(429),
      headers: [("retry-after", "30")],
      body: "Too many requests. Please try again later.",
      send_duration: 10s,
    })

    command = start_command("choir.csv --parallel 1 --timeout 1s")
    announce(command, everyone)
    wait(500ms)
    set_peer("texts", :ok)
    wait(29s)
    expect Peers.arrivals.is_empty()

    wait(3s)
    expect told() == ["crypt", "crypt", "crypt", "crypt"]
    expect_all_clear(command)
  })
}

test "whatever response comes in place of a receipt, its Retry-After is heeded" {
  with_service(() => {
    // The client doesn't give out the headers of a 2xx that's cut short.
    status = each(202, 403, 429, 500, 503)
    send_duration = if status == 202 { 0s } else { each(0s, 10s) }
    set_peer_behavior("texts", Behavior {
      response: :status(status),
      headers: [("retry-after", "30")],
      body: "Please try again later.",
      send_duration,
    })

    command = start_command("choir.csv --parallel {each(1, 4)} --rate 1 --per 2s --timeout 1s")
    announce(command, altos)
    wait(500ms)
    set_peer("texts", :ok)
    wait(29s)
    expect Peers.arrivals.is_empty()

    wait(5s)
    expect told() == ["crypt", "crypt", "", ""]
    expect_all_clear(command)
  })
}

// ## Several senders at once

type Venue = crypt | hall | school
type Moves = List<(u8, Venue)> where it.size <= 6  // how long to wait, and where to move
type Limit = Int where 1 <= it <= 6

test "however the venue moves, calls keep to the limits, and one singer's never overlap" (
  moves: Moves,
  parallel: Limit,
  rate: Limit,
) {
  with_service(() => {
    Peers.reply_delay = 1s
    command = start_command("choir.csv --parallel {parallel} --rate {rate} --per 2s")
    announce(command, everyone)
    for (pause, venue) in moves {
      wait(10ms * Int(pause))
      announce(command, move_to(venue.name))
    }

    expect_all_clear(command)
    last = moves.last()?.1 else :crypt
    expect told().all(venues => venues.ends_with(last.name))

    times = Peers.arrivals
    for i in parallel..times.size { expect times[i] - times[i - parallel] >= 1s }
    for i in rate..times.size { expect times[i] - times[i - rate] >= 2s }
    for i, (address, time) in Peers.sends {
      expect Peers.sends[..i].all(((other, earlier)) => other != address or time - earlier >= 1s)
    }
  })
}

// ## Shutting down

test "a signal lets the calls under way finish, starts no more, and reports the rest" {
  with_service(() => {
    Peers.reply_delay = 8s
    command = start_command("choir.csv --parallel 2")
    announce(command, everyone)
    signal: unix.SignalKind = each(:int, :term, :hup)
    for _ in 0..2 {
      wait(1s)
      command.signal(signal)
    }

    expect command.wait_for_exit(7s) == 1 and Peers.arrivals.size == 2
    expect command.stdout().lines() == [
      "Still owed 2 messages:",
      "- Cal (+443): r1 is at crypt. No notice is confirmed.",
      "- Dov (+444): r1 is at crypt. No notice is confirmed.",
    ]
  })
}

test "a signal ends a sender's wait for its turn, and that call isn't made" {
  with_service(() => {
    Peers.reply_delay = 5s  // The first call keeps the command running past the second's turn.
    command = start_command("choir.csv --rate 1 --per 2s")
    announce(command, altos)
    wait(2100ms)
    command.signal(:term)
    expect command.wait_for_exit(10s) == 1 and Peers.arrivals.size == 1
    expect command.stdout().lines()
      == ["Still owed 1 message:", "- Bea (+442): r1 is at crypt. No notice is confirmed."]
  })
}

test "a call that times out during a shutdown is reported as unconfirmed" {
  with_service(() => {
    set_peer("texts", :stall)
    command = start_command("choir.csv --rate 1 --per 1h")
    announce(command, altos)
    wait(1s)
    command.signal(:term)
    expect command.wait_for_exit(10s) == 1
    expect command.stdout().lines() == [
      "Still owed 2 messages:",
      "- Ann (+441): r1 is at crypt. No notice is confirmed. A message naming crypt may have arrived.",
      "- Bea (+442): r1 is at crypt. No notice is confirmed.",
    ]
  })
}

test "a venue change that comes with the signal, or during the last calls, is in the report" {
  with_service(() => {
    Peers.reply_delay = each(0s, 5s)
    command = start_command("choir.csv")
    announce(command, altos)
    wait(1s)
    command.signal(:term)
    wait(10ms + Peers.reply_delay / 2)
    announce(command, move_to("hall"))
    expect command.wait_for_exit(10s) == 1
    expect command.stdout().lines() == [
      "Still owed 2 messages:",
      "- Ann (+441): r1 is at hall. Last told crypt.",
      "- Bea (+442): r1 is at hall. Last told crypt.",
    ]
  })
}

test "a venue change with no newline after it is in the report" {
  with_service(() => {
    command = start_command("choir.csv")
    announce(command, altos)
    wait(1s)
    command.type_text(move_to("hall"))
    wait(1s)
    command.signal(:term)
    expect command.wait_for_exit(1s) == 1
    expect command.stdout().lines() == [
      "Still owed 2 messages:",
      "- Ann (+441): r1 is at hall. Last told crypt.",
      "- Bea (+442): r1 is at hall. Last told crypt.",
    ]
  })
}

test "wherever the input breaks off at a signal, the report accounts for all of it" (cut: u8) {
  with_service(() => {
    input = "{altos}\n{move_to("hall")}\n{move_to("school")}\n".first_bytes(Int(cut))
    set_peer("texts", :down, optional: true)
    command = start_command("choir.csv")
    wait(1s)
    command.type_text(input)
    wait(1s)
    command.signal(:term)
    expect command.wait_for_exit(1s) == if input.is_empty() { 0 } else { 1 }

    report = command.stdout()
    whole_count = input.count("}")
    if whole_count > 0 {
      venue = ["crypt", "hall", "school"][whole_count - 1]
      expect report.count("r1 is at {venue}.") == 2
    }

    is_mid_line = input.count("\{") > whole_count
    expect report.contains("Input that wasn't acted on") == is_mid_line
    expect report.contains("- line {whole_count + 1}: ") == is_mid_line
  })
}

test "input that's still coming after a signal is in the report, or is said to be unread" (
  gap: u8,
  count: u8,
) {
  with_service(() => {
    command = start_command("choir.csv")
    announce(command, altos)
    wait(1s)
    command.signal(:term)
    var last = "crypt"
    for n in 0..Int(count) % 32 {
      wait(1ms * (Int(gap) % 95))
      last = "room {n}"
      if command.exit_code() is none { announce(command, move_to(last)) }
    }

    expect command.wait_for_exit(1s) == if last == "crypt" { 0 } else { 1 }
    report = command.stdout()
    expect last == "crypt"
      or report.count("r1 is at {last}.") == 2
      or report.contains("- the rest wasn't read")
  })
}

test "after a signal, it waits 100 ms for more input and no longer" {
  with_service(() => {
    command = start_command("choir.csv")
    wait(1s)
    command.signal(:term)
    wait(90ms)
    expect command.exit_code() is none
    expect command.wait_for_exit(20ms) == 0
  })
}

test "input that keeps coming holds up a shutdown for only a second" {
  with_service(() => {
    command = start_command("choir.csv")
    wait(1s)
    command.signal(:term)
    for _ in 0..13 {
      wait(80ms)
      announce(command, "")
    }

    expect command.wait_for_exit(10ms) == 1
    expect command.stdout()
      == "{all_clear}Input that wasn't acted on:\n- the rest wasn't read, after line 12\n"
  })
}

test "it waits for announcements until it's stopped" {
  with_service(() => {
    command = start_command("choir.csv")
    wait(1h)
    announce(command, altos)
    wait(1h)
    command.signal(:int)
    expect command.wait_for_exit(1s) == 0 and command.stdout() == all_clear
    expect told() == ["crypt", "crypt", "", ""]
    expect command.stderr().contains("stopped reading after 1 line of input")
  })
}

// ## Mistakes

test "a singer whose address is refused is reported" {
  with_service(() => {
    Peers.phones.refused_addresses.push("+441")
    run = run_command("choir.csv", input: altos)
    expect run.exit_code == 1 and Peers.arrivals.size == 2
    expect run.stdout.lines() == [
      "Still owed 1 message:",
      "- Ann (+441): r1 is at crypt. No notice is confirmed. The service refused the last message.",
    ]
  })
}

test "a refused correction is tried again if the venue changes back, and then changes again" {
  with_service(() => {
    command = start_command("choir.csv")
    announce(command, altos)
    wait(5s)
    Peers.phones.refused_addresses.push("+441")
    announce(command, move_to("hall"))
    wait(5s)
    Peers.phones.refused_addresses.clear()
    announce(command, move_to("crypt"))
    wait(5s)
    announce(command, move_to("hall"))
    expect_all_clear(command)
    expect told() == ["crypt hall", "crypt hall crypt hall", "", ""]
  })
}

test "a bad line is reported, and the lines after it still count" {
  with_service(() => {
    run = run_command("choir.csv", input: "{move_to("hall")}\n{altos}\n")
    problem = `line 1: no rehearsal "r1" has been announced`
    expect run.exit_code == 1 and run.stderr.contains(problem)
    expect run.stdout == "{all_clear}Input that wasn't acted on:\n- {problem}\n"
    expect told() == ["crypt", "crypt", "", ""]
  })
}

test "after a bad line, it still waits for more announcements" {
  with_service(() => {
    command = start_command("choir.csv")
    announce(command, "Monday at the crypt")
    wait(1m)
    announce(command, altos)
    wait(1m)
    expect command.exit_code() is none and told() == ["crypt", "crypt", "", ""]
    command.close_input()
    expect command.wait_for_exit(1s) == 1
  })
}

test "blank lines are skipped, but count toward a bad line's number" {
  with_service(() => {
    run = run_command("choir.csv", input: "\n \t\r\n{altos}\n{altos}")
    problem = `line 4: the rehearsal "r1" has already been announced`
    expect run.exit_code == 1
    expect run.stdout == "{all_clear}Input that wasn't acted on:\n- {problem}\n"
  })
}

test "input that was saved on Windows is read as it is" {
  with_service(() => {
    run = run_command("choir.csv", input: "\u{feff}{altos}\r\n{move_to("hall")}")
    expect run.exit_code == 0 and run.stdout == all_clear
    expect told()[..2].all(venues => venues.ends_with("hall"))
  })
}

test "a bad roster, option or setting stops it from starting" {
  with_service(() => {
    expect run_command("empty.csv", input: altos) == CommandResult {
      exit_code: 2,
      stderr: "rehearsals: can't use the roster: it lists no singers\n",
    }

    for arguments in ["missing.csv", "choir.csv --parallel 0", "MESSAGING_URL=x choir.csv"] {
      expect run_command(arguments, input: altos).exit_code == 2
    }

    expect Peers.arrivals.is_empty()
  })
}

test "a report that can't be written goes to standard error" {
  with_service(() => {
    Peers.phones.refused_addresses.push("+441")
    command = start_command("choir.csv")
    command.close_output()
    announce(command, altos)
    command.close_input()
    expect command.wait_for_exit(1m) == 3 and command.stderr().contains("- Ann (+441)")
  })
}

// ## Faults
// The fake's phones check each message as it arrives, so a repeat or a misplaced correction fails
// these tests too.

// A killed command can't report, and nothing is saved for another to carry on from.
const fatal_faults: [sim.FaultKind] = [:crash, :power_loss]

// Standard input can fail too, and the report then says that the rest is unread. If standard output
// fails as well, only the exit code is certain, since the copy on standard error can also fail.
fn expect_unread_input(command: HostProcess) {
  exit_code = command.wait_for_exit(10m)
  report = "{all_clear}Input that wasn't acted on:\n- the rest couldn't be read"
  if command.stderr().contains("can't write the report") {
    expect exit_code == 3
  } else {
    expect exit_code == 1 and command.stdout().starts_with(report)
  }
}

test "whatever the network does, everyone ends up with the last venue" {
  with_service(() => {
    command = start_command("choir.csv --timeout 1s")
    last = each("school", "crypt")
    simulate(except: fatal_faults, () => {
      announce(command, altos)
      for venue in ["hall", last] {
        wait(700ms)
        announce(command, move_to(venue))
      }

      wait(2s)
    })

    if command.stderr().contains("can't use the roster") {
      expect command.exit_code() == 2 and Peers.arrivals.is_empty()
      return
    }

    if command.stderr().contains("can't read more announcements") {
      return expect_unread_input(command)
    }

    expect_all_clear(command)
    wait(30s)  // Late calls may still arrive.
    expect told()[..2].all(venues => venues.ends_with(last))
  })
}

test "whenever it's stopped, each singer has the right venue or is in the report" (stop_after: u8) {
  with_service(() => {
    command = start_command("choir.csv --timeout 1s --parallel 2 --rate 3")
    set_peer("texts", :flaky(40), optional: true)
    announce(command, everyone)
    wait(500ms)
    announce(command, move_to("hall"))
    wait(30ms * Int(stop_after))
    command.signal(:term)
    exit_code = command.wait_for_exit(2s)

    wait(40s)  // Late calls may still arrive.
    report = command.stdout()
    expect exit_code == if report == all_clear { 0 } else { 1 }
    for position, name in ["Ann", "Bea", "Cal", "Dov"] {
      expect told()[position].ends_with("hall") or report.contains("- {name} ")
    }
  })
}
