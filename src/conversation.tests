fn call(action: Action, number: Int, venue: Str, replaces: Text? = none) -> Call {
  Call { action, message: Message { number, venue, replaces } }
}

fn told(venue: Str) -> Conversation {
  var conversation = Conversation.new()
  _ = conversation.next_call(venue)
  conversation.settle(:delivered)
  conversation
}

test "a singer who was told the old venue gets one correction" {
  var ann = told("church")
  expect ann.next_call("church") is none and not ann.is_owed("church")
  expect ann.next_call("hall") == call(:send, 2, "hall", replaces: "church")
  ann.settle(:delivered)
  expect ann.next_call("hall") is none and not ann.is_owed("hall")
}

test "a notice with no answer is repeated as it was" {
  var ann = Conversation.new()
  expect ann.next_call("church") == call(:send, 1, "church")
  expect ann.next_call("church") == call(:send, 1, "church")
  expect ann.is_owed("church")
}

test "a notice with no answer is corrected only if it turns out to have arrived" {
  var ann = Conversation.new()
  _ = ann.next_call("church")
  expect ann.next_call("hall") == call(:withdraw, 1, "church")

  has_arrived = each(true, false)
  ann.settle(if has_arrived { :delivered } else { :withdrawn })
  expect ann.next_call("hall")
    == call(:send, 2, "hall", replaces: if has_arrived { "church" } else { none })
}

test "a venue that changes back needs no correction, once the first one is withdrawn" {
  var ann = told("church")
  _ = ann.next_call("hall")
  expect ann.is_owed("church")
  expect ann.next_call("church") == call(:withdraw, 2, "hall", replaces: "church")
  ann.settle(:withdrawn)
  expect ann.next_call("church") is none and not ann.is_owed("church")
}

test "a refused message stays owed, and the next venue is tried afresh" {
  var ann = Conversation.new()
  _ = ann.next_call("church")
  ann.settle(:refused)
  expect ann.next_call("church") is none and ann.is_owed("church")
  expect ann.next_call("hall") == call(:send, 2, "hall")
}
