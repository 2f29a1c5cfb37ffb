import system { FakeLog }
import ./ledger { Subject }

with Log = FakeLog.new()

fn outcome_after(reply: web.SendResult) -> Outcome {
  var http = web.FakeHttp { replies: [reply] }
  subject = Subject { item: "blanket", period: "w1" }
  order = Order {
    id: "a-1",
    warehouse: "north",
    subject,
    place: "d/a",
    quantity: 50,
    urgency: :urgent,
  }

  with Http = edit http {
    submit(web.Client { site: web.site("https://north.example") }, order)
  }
}

test "only a quantity from 0 to the one that was ordered is an answer" {
  expect outcome_after(web.reply(200, `{"accepted":0}`)) == :accepted(0)
  expect outcome_after(web.reply(201, `{"accepted":50,"truck":7}`)) == :accepted(50)
  body = each(`{"accepted":51}`, `{"accepted":-1}`, `{}`, "<html>", "")
  expect outcome_after(web.reply(200, body)) == :unknown
}

test "a refusal is told apart from a call that may have had an effect" {
  expect outcome_after(web.reply(422)) == :declined
  expect outcome_after(web.reply(each(401, 404, 429))) == :not_taken(0s)
  expect outcome_after(web.reply(each(500, 502, 503, 504), `{"accepted":5}`)) == :unknown
  expect outcome_after(:timed_out) == :unknown
}
