// A warehouse's HTTP API, which README.md describes.
import json { Json }
import web
import ./backlog { Urgency }
import ./dispatch { Outcome }
import ./ledger { Order }

const declined_status = 422

// These blame the order itself, so offering it again would only delay the others.
const rejected_statuses: List<u16> = [400, 413]

// These are about the warehouse, and never the order. A 503 only counts with Retry-After.
const busy_statuses: List<u16> = [429, 503]

data OrderBody is Json { place: Text, item: Text, period: Text, quantity: Int, urgency: Urgency }
data Answer is Json { accepted: Int }

// Makes one call. The order's id is in the path, so the warehouse can recognize a repeat.
pub fn submit(api: web.Client, order: Order) -> Outcome {
  // A call that got no whole reply may have arrived.
  claim every web.Client.send returned sent {
    if sent is not :response(_) | :not_sent(_) | :invalid(_) { result is :unknown }
  }

  Order { id, subject, quantity, urgency, .. } = order
  place = order.destination()
  body = OrderBody { place, item: subject.item, period: subject.period, quantity, urgency }
  sent = api.send("/orders/{id}", web.Request { method: "PUT", body: :json(json.encode(body)) })
  outcome = outcome_of(sent, quantity, Clock.now())
  if outcome is not :accepted(_) {
    Log.line("calling {order.warehouse} about order {id}: {sent.describe()}")
  }

  outcome
}

fn outcome_of(sent: web.SendResult, ordered: Int, now: Moment) -> Outcome {
  claim if result is :accepted(quantity) { 0 <= quantity <= ordered }

  if sent is :not_sent(_) { return :busy(0s) }
  if sent is :invalid(_) { return :not_taken(0s) }
  :response(response) = sent else return :unknown
  if response.status == declined_status { return :declined }
  if response.shows_not_done() {
    pause = response.retry_after(now) else 0s
    if busy_statuses.has(response.status) { return :busy(pause) }
    return if rejected_statuses.has(response.status) { :rejected(pause) } else { :not_taken(pause) }
  }

  if not response.ok() { return :unknown }

  answer = response.parse_json<Answer>() catch _ { return :unknown }
  if 0 <= answer.accepted <= ordered { :accepted(answer.accepted) } else { :unknown }
}
