// Plays the manager, several senders and an unreliable network, in any order.
import ./phones { Phones, between }
import ./samples { choir, rehearsal, venue_change }

type Venue = crypt | hall | school
type Day = monday | friday

// A number picks one of the senders or requests that the step could apply to.
type Step =
  | change_venue(Day, Venue)
  | take_due
  | start_call(u8)
  | answer(u8)
  | time_out(u8)
  | arrive(u8)  // Any request may reach the service, however late, and any number of times.
  | pass_time

const invited: List<(Text, Text)> = [
  ("monday", "+441"),
  ("monday", "+442"),
  ("friday", "+442"),
  ("friday", "+443"),
]

type World {
  dispatch: Dispatch,
  now: MonotonicTime,
  phones: Phones,
  venues: Map<Text, Text>,  // by day
  taken: List<RecipientId> = [],
  in_flight: List<(RecipientId, Request)> = [],
  requests: List<Request> = [],
}

fn World.new() -> World {
  now = Clock.monotonic()
  var dispatch = Dispatch.new(choir(), "run")
  dispatch.announce(rehearsal("monday", "crypt", ["alto"]), now)
  dispatch.announce(rehearsal("friday", "crypt", ["tenor"]), now)
  venues = Map<Text, Text>.of_pairs([("monday", "crypt"), ("friday", "crypt")])
  World { dispatch, now, phones: Phones.new(), venues }
}

fn World.play(edit self, step: Step) {
  match step {
    :change_venue(day, venue) => {
      @venues[day.name] = venue.name
      @dispatch.announce(venue_change(day.name, venue.name), @now)
    }
    :take_due => if @dispatch.take_due(@now) is some(id) {
      expect not @taken.has(id) and not @in_flight.any(((other, _)) => other == id)
      @taken.push(id)
    }
    :start_call(n) => if pick(edit @taken, n) is some(id) { @start_call(id) }
    :answer(n) => if pick(edit @in_flight, n) is some((id, request)) {
      fate = Fate.from_name(@phones.receive(request)) else panic("that's a fate")
      @dispatch.settle(id, fate, @now)
    }
    :time_out(n) => if pick(edit @in_flight, n) is some((id, _)) {
      _ = @dispatch.retry_later(id, @now, 0)
    }
    :arrive(n) => if not @requests.is_empty() {
      _ = @phones.receive(@requests[Int(n) % @requests.size])
    }
    :pass_time => @now += 1m
  }
}

fn pick<T>(edit items: List<T>, n: u8) -> T? {
  if items.is_empty() { none } else { items.remove(Int(n) % items.size) }
}

fn World.start_call(edit self, id: RecipientId) {
  request = @dispatch.start_call(id) else return
  if request.action is :send {
    // Once the venue has changed, the old one never goes out again.
    venue = between(request.text, "it's at ", ".").cut(',').0
    expect venue == @venues[between(request.text, "(", ")")]
  }

  @requests.push(request)
  @in_flight.push((id, request))
}

fn Phones.receive(edit self, request: Request) -> Text {
  match request.action {
    :send => @send(request.key, request.to, request.text)
    :withdraw => @withdraw(request.key)
  }
}

fn World.is_told(self, day: Str, address: Str) -> Bool {
  @phones.venues_told(address, day).last() == @venues[day]
}

fn World.is_owed(self, day: Str, address: Str) -> Bool {
  @dispatch.ledger.rehearsals.any(listed => {
    listed.id == day and listed.owed().any(owed => owed.singer.address == address)
  })
}

test "in any order of events, each singer is told or owed, and in the end is told" (
  steps: List<Step>,
  head_start: u8,
  has_bad_address: Bool,
) {
  var world = World.new()
  if has_bad_address { world.phones.refused_addresses.push("+443") }

  // Random steps seldom complete a call, so begin with some of the singers told.
  one_call: [Step] = [:pass_time, :take_due, :start_call(0), :answer(0)]
  for _ in 0..Int(head_start) % 5 {
    for step in one_call { world.play(step) }
  }

  for step in steps {
    world.play(step)
    expect invited.all(
      ((day, address)) => world.is_told(day, address) or world.is_owed(day, address)
    )
  }

  // Each singer needs at most a call to end, a withdrawal and a message.
  for _ in 0..3 * invited.size {
    for step in one_call { world.play(step) }
  }

  for request in world.requests { _ = world.phones.receive(request) }
  expect world.dispatch.agenda.is_empty()
  for (day, address) in invited {
    is_refused = has_bad_address and address == "+443"
    expect world.is_told(day, address) == not is_refused
    expect world.is_owed(day, address) == is_refused
  }
}

test "changes that come back to back cost one correction, or none if the venue changes back" {
  var world = World.new()
  one_call: [Step] = [:take_due, :start_call(0), :answer(0)]
  for step in one_call { world.play(step) }

  last = each(Venue.school, Venue.crypt)
  world.play(:change_venue(:monday, :hall))
  world.play(:change_venue(:monday, last))
  for _ in 0..4 {
    for step in one_call { world.play(step) }
  }

  expect world.dispatch.agenda.is_empty()
  expect world.phones.venues_told("+441", "monday").join(" ")
    == if last is :school { "crypt school" } else { "crypt" }
  expect world.phones.venues_told("+442", "monday").join(" ") == last.name
}
