// The terms that the ledger's claims are stated in. None of this is built into the program.
part of ledger

spec fn is_merged(backlogs: Map<Subject, Backlog>, report: Report, turn: Size, item: Text) -> Bool {
  Request { place, period, urgency, .. } = report.request
  backlogs.get(Subject { item, period }) is some(backlog)
    and report.items.get(item) is some(quantity)
    and (quantity == 0 or backlog.stands(place, quantity, Rank { urgency, turn: turn }))
}

spec fn asks_for(
  report: Report,
  subject: Subject,
  place: Str,
  quantity: Int,
  urgency: Urgency,
) -> Bool {
  report.request.place == place
    and report.request.period == subject.period
    and report.request.urgency == urgency
    and report.items.get(subject.item) is some(asked)
    and asked == quantity
}

spec fn comes_from(
  backlogs: Map<Subject, Backlog>,
  reports: [Report],
  turns: [Size],
  count: Int,
  endings: Map<Size, Ending>,
) -> Bool {
  every subject, backlog in backlogs {
    every place: Text {
      every quantity: Int {
        every rank: Rank {
          if backlog.stands(place, quantity, rank) {
            any at, report in reports {
              at < count
                and not endings.has(at)
                and turns.get(at) is some(turn)
                and turn == rank.turn
                and asks_for(report, subject, place, quantity, rank.urgency)
            }
          }
        }
      }
    }
  }
}

// Whether a report has been merged, and no correction or withdrawal of it has.
pub spec fn Ledger.counts(self, arrival: Size) -> Bool {
  arrival < @merged_count and not @endings.has(arrival)
}

// The quantity if the order is for this item and period, and for this place or one inside it.
pub spec fn part_for(order: Order, subject: Subject, place: Str, quantity: Int) -> Int {
  if order.subject == subject and plan.is_within(order.place, place) { quantity } else { 0 }
}

// The quantity if the order is for this item and period, and is delivered to this place or one
// inside it.
spec fn part_to(order: Order, subject: Subject, place: Str, quantity: Int) -> Int {
  if order.subject == subject and plan.is_within(order.destination(), place) { quantity } else { 0 }
}

// All else that counts as on the way. `new` and `apply` claim that it's what warehouses accepted.
pub spec fn Ledger.shipped(self, subject: Subject, place: Str) -> Int {
  @backlogs.get(subject)?.shipped(place) else 0
}

pub spec fn Ledger.promised(self, subject: Subject, place: Str) -> Int {
  @backlogs.get(subject)?.promised(place) else 0
}

// The part of what a place is promised that was delivered to a place around it.
spec fn Ledger.from_above(self, subject: Subject, place: Str) -> Int {
  @promised(subject, place) - @shipped(subject, place)
}

pub spec fn Ledger.has_room_for(self, order: Order) -> Bool {
  @backlogs.get(order.subject) is some(backlog)
    and backlog.has_room_for(order.place, order.quantity)
}

// How an event would end the report at this position, if it's that report's correction or
// withdrawal.
spec fn Ledger.ending_by(self, event: Event, arrival: Size) -> Ending? {
  match event {
    :withdrawn(at) if at == arrival => :withdrawn
    :received(report) if @replaced_by(report.request) == arrival => :replaced(report.request.id)
    else => none
  }
}

spec fn Ledger.replaced_by(self, request: Request) -> Size? {
  @arrivals.get((request.team, try request.replaces))
}

// ## What a change keeps

spec fn every_backlog_has_same_orders(
  before: Map<Subject, Backlog>,
  after: Map<Subject, Backlog>,
) -> Bool {
  every subject: Subject {
    every place: Text {
      (after.get(subject)?.awaited(place) else 0) == (before.get(subject)?.awaited(place) else 0)
        and (after.get(subject)?.shipped(place) else 0)
          == (before.get(subject)?.shipped(place) else 0)
    }
  }
}

spec fn every_backlog_keeps_promises(
  before: Map<Subject, Backlog>,
  after: Map<Subject, Backlog>,
) -> Bool {
  every subject, backlog in before {
    after.get(subject) is some(later) and keeps_promises(backlog, later)
  }
}

// Whether each request that still stands has kept its place's goods from above, up to its quantity.
spec fn every_request_keeps_from_above(before: Ledger, after: Ledger) -> Bool {
  every arrival, report in after.reports {
    after.endings.has(arrival) or every item, quantity in report.items {
      (subject, place) = (Subject { item, period: report.request.period }, report.request.place)
      after.from_above(subject, place) >= min(before.from_above(subject, place), quantity)
    }
  }
}

spec fn every_backlog_keeps_from_above(
  before: Map<Subject, Backlog>,
  after: Map<Subject, Backlog>,
) -> Bool {
  every subject, backlog in before {
    after.get(subject) is some(later)
      and every place: Text { keeps_from_above(backlog, later, place, 0) }
  }
}

// Whether every chart that fitted one ledger's backlogs also fits the other's.
pub spec fn every_backlog_keeps_charts(
  before: Map<Subject, Backlog>,
  after: Map<Subject, Backlog>,
) -> Bool {
  every subject: Subject {
    if before.get(subject) is some(backlog) {
      after.get(subject) is some(later) and keeps_charts(backlog, later)
    } else {
      not after.has(subject)
    }
  }
}

spec fn every_backlog_keeps_all_goods(
  before: Map<Subject, Backlog>,
  after: Map<Subject, Backlog>,
) -> Bool {
  every_backlog_has_same_orders(before, after) and every subject, backlog in before {
    after.get(subject) is some(later)
      and every place: Text { later.promised(place) >= backlog.promised(place) }
  }
}

// ## What can never happen

// No report that counts is forgotten. Each of its items has been met, or is in the queue.
pub proof fn no_report_is_forgotten(ledger: Ledger, arrival: Size, item: Text) {
  require ledger.counts(arrival)
  claim if ledger.reports[arrival].items.get(item) is some(quantity) and quantity > 0 {
    Request { place, period, .. } = ledger.reports[arrival].request
    ledger.backlogs.get(Subject { item, period }) is some(backlog)
      and backlog.reported(place) >= quantity
      and backlog.remembers(place, quantity, ledger.rank(arrival))
  }
}

proof fn counted_reports_are_within_largest(ledger: Ledger) {
  claim every arrival, report in ledger.reports {
    every item, quantity in report.items {
      if ledger.counts(arrival) and quantity > 0 {
        ledger.backlogs.get(Subject { item, period: report.request.period }) is some(backlog)
          and backlog.reported(report.request.place) >= quantity
      }
    }
  }
}

// Reports are never added together. A place's own figure is that of one report that counts.
pub proof fn no_reports_are_added(ledger: Ledger, subject: Subject, place: Text) {
  claim if ledger.backlogs.get(subject) is some(backlog) and backlog.reported(place) != 0 {
    any at, report in ledger.reports {
      ledger.counts(at)
        and asks_for(report, subject, place, backlog.reported(place), report.request.urgency)
    }
  }

  if ledger.backlogs.get(subject) is some(it) { largest_report_stands(it, place) }
}

// A new order has the urgency of a report that counts, for its place or one around it, and fits
// within that report beside what's on the way. `Dispatcher.start_order` claims what this requires.
pub proof fn no_order_is_uncalled_for(
  ledger: Ledger,
  subject: Subject,
  place: Text,
  quantity: Int,
  rank: Rank,
) {
  require ledger.backlogs.get(subject) is some(it) and it.is_toward_demand(place, quantity, rank)
  claim any at, report in ledger.reports {
    outer = report.request.place
    ledger.counts(at)
      and plan.is_within(place, outer)
      and report.items.get(subject.item) is some(asked)
      and asks_for(report, subject, outer, asked, rank.urgency)
      and ledger.backlogs[subject].on_the_way(outer) + quantity <= asked
  }

  claim any at, report in ledger.reports {
    ledger.counts(at) and plan.is_within(place, report.request.place) and ledger.rank(at) == rank
  }

  demand_stands(ledger.backlogs[subject], place, quantity, rank)
}

// With a new order, what has been accepted for a place around it, and all that may yet be, is no
// more than that place needs. That also holds of all that's set aside, wherever it's delivered.
pub proof fn no_place_is_oversupplied(ledger: Ledger, new: Order, place: Text) {
  spec awaited =
    ledger.unanswered.values().sum(order => part_for(order, new.subject, place, order.quantity))

  require ledger.has_room_for(new) and plan.is_within(new.place, place)

  claim ledger.shipped(new.subject, place) + awaited + new.quantity
    <= ledger.backlogs[new.subject].need(place)
  claim ledger.promised(new.subject, place) + awaited + new.quantity
    <= ledger.backlogs[new.subject].need(place)
}
