fn service() -> Service {
  Service { api: web.Client { site: web.site("https://texts.example") } }
}

fn request(action: Action) -> Request { Request { action, key: "k1", to: "+441", text: "Hi" } }

fn outcome_after(take reply: web.SendResult) -> Outcome {
  var http = web.FakeHttp { replies: [reply] }
  outcome = with Http = edit http { service().call(request(each(Action.all))) }
  expect http.sent.size == 1
  outcome
}

test "a message is sent and withdrawn under its key" {
  receipt = web.reply(200, `{"state":"delivered"}`)
  var http = web.FakeHttp { replies: [receipt, receipt] }
  with Http = edit http {
    _ = service().call(request(:send))
    _ = service().call(request(:withdraw))
  }

  expect http.sent.map(sent => "{sent.method} {sent.url}")
    == ["PUT https://texts.example/messages/k1", "DELETE https://texts.example/messages/k1"]
  expect http.sent[0].body.utf8() == `{"to":"+441","text":"Hi"}`
}

test "a receipt settles a message" {
  fate = each(Fate.all)
  expect outcome_after(web.reply(200, "\{\"state\":\"{fate.name}\"\}")) == :settled(fate)
}

test "nothing else does" {
  expect outcome_after(:timed_out) is :unknown(_)
  expect outcome_after(web.reply(200, each("", "<html>", `{}`, `{"state":"queued"}`)))
    == :unknown(Failure { reason: "the service's answer wasn't a receipt" })

  status: u16 = each(302, 401, 404, 500, 503)
  expect outcome_after(web.reply(status, `{"state":"delivered"}`))
    == :unknown(Failure { reason: "the service answered {status}" })
}

test "a 429 that names no delay asks for a second's pause" {
  expect outcome_after(web.reply(429))
    == :unknown(Failure { reason: "the service answered 429", pause: 1s })
}

test "a Retry-After is heeded up to a day" {
  (seconds, pause) = each((86_399, 24h - 1s), (86_401, 24h))
  expect outcome_after(web.reply(503, headers: [("retry-after", "{seconds}")]))
    == :unknown(Failure { reason: "the service answered 503", pause })
}
