// A small operation, for the tests of several modules.
import ./access { Access, no_declines, no_places }
import ./backlog { Urgency }
import ./ledger { Event, Ledger, Order, Subject }
import ./plan { OrderLimit, Plan, Quantities, Quantity }
import ./requests { Report, Request }

pub const start = Moment.epoch()

pub fn sample_plan(order_limits: Map<Text, OrderLimit> = Map()) -> Plan {
  family: Quantities = Map.of_pairs([("blanket", 2), ("water", 20)])
  Plan.new(
    ["delta/ashford", "delta/brook"],
    ["blanket", "water"],
    Map.of_pairs([("family", family)]),
    Map.of_pairs([("w0", start), ("w1", start + 1h), ("w2", start + 2h)]),
    order_limits,
  ) catch e {
    panic("the sample plan is valid: {e.reason}")
  }
}

// A request with the id "1". `supplies` is its last fields, in JSON.
pub fn line(
  team: Str,
  place: Str,
  supplies: Str,
  urgency: Str = "routine",
  period: Str = "w1",
) -> Text {
  `{"team":"`
    + team
    + `","id":"1","place":"`
    + place
    + `","period":"`
    + period
    + `","urgency":"`
    + urgency
    + `",`
    + supplies
    + "}"
}

pub fn blankets(count: Int) -> Text { "\"items\":\{\"blanket\":{count}\}" }

// Turns a `line` into a correction.
pub fn correction(request: Str, id: Str = "2", replaces: Str = "1") -> Text {
  request.replace(`"id":"1"`, "\"id\":\"{id}\",\"replaces\":\"{replaces}\"")
}

pub fn withdrawal(team: Str, id: Str = "1") -> Text {
  "\{\"team\":\"{team}\",\"id\":\"{id}\",\"withdraw\":true\}"
}

pub fn request_in(text: [u8]) -> Request {
  :request(request) = requests.parse(text) else panic("it isn't a withdrawal")
  request
}

pub fn received(text: Str) -> Event {
  :received(requests.check(request_in(text), sample_plan(), start))
}

// A report for a place and an item that needn't be in the plan.
pub fn reported(place: Str, count: Quantity, urgency: Urgency, item: Str = "blanket") -> Event {
  items: Quantities = Map.of_pairs([(item, count)])
  request = Request {
    team: "red",
    id: "{place} {count} {item}",
    place,
    period: "w1",
    urgency,
    items,
  }

  :received(Report { request, items })
}

pub fn ordered(id: Str, quantity: Int, item: Str = "blanket") -> Event {
  subject = Subject { item, period: "w1" }
  :ordered(Order { id, warehouse: "north", subject, place: "delta", quantity, urgency: :routine })
}

pub fn ledger_after(events: [Event]) -> Ledger {
  var ledger = Ledger.new()
  for event in events { ledger.apply(event) }
  ledger
}

// The access of a warehouse that has turned down nothing.
pub fn anywhere() -> Access {
  Access { uptime: 0s, declines: no_declines, rejected: no_places, scope: :anywhere }
}

// A deeper tree, for drawn tests.
pub table Spot | path: Str | parent: Str {
  province     | "p"       | ""
  district     | "p/d"     | "p"
  east         | "p/d/a"   | "p/d"
  west         | "p/d/b"   | "p/d"
  town         | "p/dd"    | "p"
  island       | "q"       | ""
}

pub fn is_inside(place: Str, spot: Spot) -> Bool { "{place}/".starts_with("{spot.path}/") }
