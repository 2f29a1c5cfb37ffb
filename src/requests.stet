// Reads a team's line. A request is checked against the plan, and its kits converted into items.
import json { Json }
import ./backlog { Urgency }
import ./plan { Plan, Quantities, Quantity }

pub type Name = Text where not it.is_blank(), "can't be blank"

// A request as its team sent it. `id` only has to be unique within the team.
pub data Request {
  team: Name,
  id: Name,
  place: Text,
  period: Text,
  urgency: Urgency,
  items: Quantities = Map(),
  kits: Quantities = Map(),
  replaces: Name? = none,  // the id of the team's request that this one corrects
}

pub Request is Json

// Takes back the team's request with this id.
pub data Withdrawal { team: Name, id: Name, withdraw: True }
pub type True = Bool where it, "must be true"
pub Withdrawal is Json

pub type Line = request(Request) | withdrawal(Withdrawal)

// A request that has been checked. `items` includes the contents of its kits.
pub data Report { request: Request, items: Quantities }

// The team and the id are none if they couldn't be read.
pub data Refusal { team: Text?, id: Text?, reason: Text }

pub fn Request.refusal(self, reason: Str) -> Refusal { Refusal { team: @team, id: @id, reason } }

// A line with a `withdraw` field is a withdrawal. An unknown field is refused, since it may be a
// misspelling that would lose part of the need.
pub fn parse(line: [u8]) -> Line {
  request = json.decode_strict<Request>(line) catch as_request {
    sender = json.try_decode<Sender>(line.utf8_lossy()) else Sender {}
    if sender.withdraw is none { fail sender.refusal(as_request) }
    return :withdrawal(json.decode_strict<Withdrawal>(line) catch problem {
      fail sender.refusal(problem)
    })
  }

  :request(request)
}

fn describe(problem: json.Error) -> Text {
  reason = "{problem.reason}"

  // The message for an unknown field names it already, after a line number that's always 1.
  if reason.strip_prefix("line 1: ") is some(rest) { return rest }
  if problem.path.is_empty() { "the request {reason}" } else { "{problem.path} {reason}" }
}

// As much as can be read of a line that isn't a request, so that its team hears of any refusal.
data Sender is Json {
  team: json.RawJson? = none,
  id: json.RawJson? = none,
  withdraw: json.RawJson? = none,
}

fn Sender.refusal(self, problem: json.Error) -> Refusal {
  Refusal { team: text_of(@team), id: text_of(@id), reason: describe(problem) }
}

fn text_of(field: json.RawJson?) -> Text? {
  (try field).decode<Text?>() catch _ { none }
}

spec fn count_in(quantities: Quantities?, item: Str) -> Int { quantities?.get(item) else 0 }

// How many of an item a request comes to, loose and in its kits.
spec fn asked_for(request: Request, plan: Plan, item: Str) -> Int {
  count_in(request.items, item) + in_kits(request.kits.entry_list(), plan, item)
}

spec fn in_kits(kits: [MapEntry<Text, Quantity>], plan: Plan, item: Str) -> Int {
  kits.sum(kit => count_in(plan.kits.get(kit.key), item) * kit.value)
}

pub fn check(request: Request, plan: Plan, now: Moment) -> Report {
  claim if succeeds {
    result.request == request
      and plan.places.has(request.place)
      and plan.is_open(request.period, now)
      and every item: Text {
        count_in(result.items, item) == asked_for(request, plan, item)
      }
  }

  Request { place, period, .. } = request
  if not plan.places.has(place) { fail request.refusal("unknown place '{place}'") }
  if not plan.period_ends.has(period) { fail request.refusal("unknown period '{period}'") }
  if not plan.is_open(period, now) { fail request.refusal("the period '{period}' has ended") }

  items = unpack(request, plan)
  if items.is_empty() { fail request.refusal("it asks for nothing") }
  Report { request, items }
}

// The parts of one request are added together, since they're one team's count of one need.
fn unpack(request: Request, plan: Plan) -> Quantities {
  claim if succeeds {
    every item: Text { count_in(result, item) == asked_for(request, plan, item) }
  }

  var totals = Quantities()
  for item, quantity in request.items {
    invariant every other: Text {
      count_in(totals, other) == if _rest.has(other) { 0 } else { count_in(request.items, other) }
    }

    if not plan.items.has(item) { fail request.refusal("unknown item '{item}'") }
    add(edit totals, item, quantity, request)
  }

  spec var done = 0
  for kit, count in request.kits {
    invariant every item: Text {
      count_in(totals, item)
        == count_in(request.items, item) + in_kits(request.kits.entry_list()[..done], plan, item)
    }

    contents = plan.kits.get(kit) else fail request.refusal("unknown kit '{kit}'")
    add_kits(edit totals, contents, count, request)
    spec done += 1
  }

  totals
}

fn add_kits(edit totals: Quantities, contents: Quantities, count: Quantity, request: Request) {
  claim if succeeds {
    every item: Text {
      count_in(totals, item) == count_in(old totals, item) + count_in(contents, item) * count
    }
  }

  for item, per_kit in contents {
    invariant every other: Text {
      count_in(totals, other)
        == count_in(old totals, other)
          + if _rest.has(other) { 0 } else { count_in(contents, other) * count }
    }

    add(edit totals, item, i128(per_kit) * count, request)
  }
}

fn add(edit totals: Quantities, item: Str, quantity: i128, request: Request) {
  if quantity == 0 { return }
  edit total = totals.get_or_insert(item, 0)
  total = Quantity.of(total + quantity)
    else fail request.refusal("it asks for more than {plan.max_quantity} of '{item}'")
}
