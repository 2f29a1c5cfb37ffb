import system { FakeLog }
import ./backlog { Urgency }
import ./ledger { Subject }

with Log = FakeLog.new()

fn submit_to(edit http: web.FakeHttp, urgency: Urgency = :urgent) -> Outcome {
  subject = Subject { item: "blanket", period: "w1" }
  order = Order { id: "a-1", warehouse: "north", subject, place: "d/a", quantity: 50, urgency }

  with Http = edit http {
    submit(web.Client { site: web.site("https://north.example") }, order)
  }
}

fn outcome_after(reply: web.SendResult) -> Outcome {
  var http = web.FakeHttp { replies: [reply] }
  submit_to(edit http)
}

test "an order is one PUT, with its id in the path and all else in the body" {
  (urgency, word) =
    each((Urgency.critical, "critical"), (Urgency.urgent, "urgent"), (Urgency.routine, "routine"))
  var http = web.FakeHttp { replies: [web.reply(200, `{"accepted":50}`)] }
  _ = submit_to(edit http, urgency)
  expect http.sent.map(it => "{it.method} {it.url}") == ["PUT https://north.example/orders/a-1"]
  expect http.sent[0].body.utf8_lossy()
    == `{"place":"d/a","item":"blanket","period":"w1","quantity":50,"urgency":"` + word + `"}`
}

test "only a quantity from 0 to the one that was ordered is an answer" {
  expect outcome_after(web.reply(200, `{"accepted":0}`)) == :accepted(0)
  expect outcome_after(web.reply(201, `{"accepted":50,"truck":7}`)) == :accepted(50)
  body = each(`{"accepted":51}`, `{"accepted":-1}`, `{}`, "<html>", "")
  expect outcome_after(web.reply(200, body)) == :unknown
}

test "a refusal is told apart from a call that may have had an effect" {
  expect outcome_after(web.reply(422)) == :declined
  expect outcome_after(web.reply(each(401, 404))) == :not_taken(0s)
  expect outcome_after(each(web.reply(429), :not_sent(:timed_out))) == :busy(0s)
  expect outcome_after(web.reply(each(500, 502, 503, 504), `{"accepted":5}`)) == :unknown
  expect outcome_after(:timed_out) == :unknown
}

test "every status has the outcome that README.md gives it" {
  for status in 200..600 {
    expected: Outcome = match status {
      200..=203 | 205..=299 => :accepted(5)  // A 204 has no body.
      422 => :declined
      429 => :busy(0s)
      400 | 413 => :rejected(0s)
      408 | 499 => :unknown  // The call was cut short, perhaps by a proxy that had passed it on.
      400..=499 => :not_taken(0s)
      else => :unknown
    }

    expect (status, outcome_after(web.reply(u16(status), `{"accepted":5}`))) == (status, expected)
  }

  expect outcome_after(web.reply(503, headers: [("retry-after", "7")])) == :busy(7s)
  expect outcome_after(web.reply(429, headers: [("retry-after", "7")])) == :busy(7s)
  expect outcome_after(web.reply(404, headers: [("retry-after", "7")])) == :not_taken(7s)
  expect outcome_after(web.reply(413, headers: [("retry-after", "7")])) == :rejected(7s)
  expect outcome_after(web.reply(500, headers: [("retry-after", "7")])) == :unknown
}
