// The client of the messaging service, whose API is in README.md.
import json { Json }
import web
import ./conversation { Action, Fate }

pub type Service { api: web.Client }

// `key` names the message to the service, which delivers at most one for each key.
pub data Request { action: Action, key: Text, to: Text, text: Text }

// After anything but `:settled`, the message may or may not have been delivered, or may be yet.
pub type Outcome = settled(Fate) | unknown(Failure)

// `pause` is how long the service asked to be left alone.
pub data Failure { reason: Text, pause: Duration? = none }

data NewMessage is Json { to: Text, text: Text }
data Receipt is Json { state: Fate }

// The token goes only to that URL's host, and no other code can read it.
pub fn from_env(timeout: Duration) -> Service {
  api = web.from_env(url: "MESSAGING_URL", bearer: "MESSAGING_TOKEN")
  Service { api: web.Client { ..api, timeout } }
}

// Makes one attempt. The client mustn't retry by itself, since each attempt counts against the
// rate limit, and the venue may change between two.
pub fn Service.call(self, request: Request) -> Outcome {
  // Without `:once`, a request is sent again if a pooled connection closes under it.
  claim web.Client.send.calls.size == 1
  claim before web.Client.send(_, _, call) { call.effect is :once }
  claim web.Http.send.calls.size <= 1

  // A withdrawal can't deliver the message.
  claim before web.Client.send(_, _, call) {
    call.method == if request.action is :send { "PUT" } else { "DELETE" }
  }

  // Only a receipt in a 2xx response settles a message, and every such receipt does.
  claim if result is :settled(fate) {
    last web.Client.send returned :response(response)
      and 200 <= response.status <= 299
      and json.decode<Receipt>(response.body) returns receipt
      and receipt.state == fate
  }

  claim if last web.Client.send returned :response(response)
      and 200 <= response.status <= 299
      and json.decode<Receipt>(response.body) returns receipt {
    result == :settled(receipt.state)
  }

  // A service that says there are too many requests gets a pause, however little else arrives.
  claim every web.Client.send(_, _, _) returned sent {
    if sent.status() == 429 { result is :unknown(failure) and failure.pause is not none }
  }

  // Without `truncate_body`, an error whose body broke off would lose its Retry-After.
  attempt = web.Request { effect: :once, truncate_body: true }
  path: Url = "/messages/{request.key}"
  outcome_of(match request.action {
    :send => {
      body = json.encode(NewMessage { to: request.to, text: request.text })
      @api.send(path, web.Request { ..attempt, method: "PUT", body: :json(body) })
    }
    :withdraw => @api.send(path, web.Request { ..attempt, method: "DELETE" })
  })
}

// Only a receipt settles a message. A bare status might come from a proxy, or from the wrong
// server.
fn outcome_of(sent: web.SendResult) -> Outcome {
  :response(response) = sent else return in_doubt(sent, sent.describe())
  if not response.ok() {
    return in_doubt(sent, "the service answered {response.status}")
  }

  receipt = json.decode<Receipt>(response.body) catch _ {
    return in_doubt(sent, "the service's answer wasn't a receipt")
  }

  :settled(receipt.state)
}

fn in_doubt(sent: web.SendResult, reason: Str) -> Outcome {
  asked = if sent is :response(response) { response.retry_after(Clock.now()) } else { none }
  :unknown(Failure { reason, pause: if sent.status() == 429 { asked else 1s } else { asked } })
}
