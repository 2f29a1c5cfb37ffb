// All that the worker has to remember. It only changes by events, so replaying them rebuilds it.
import ./backlog { Backlog, Cover, Rank, Sharing, Urgency, current_sharing }
import ./plan
import ./requests { Report, Request }

// Needs for different items or periods have nothing to do with each other.
pub data Subject { item: Text, period: Text }

pub data Order {
  id: Text,
  warehouse: Text,
  subject: Subject,
  place: Text,  // whose need it counts toward
  quantity: Int,
  urgency: Urgency,
  by_way_of: Text? = none,  // the place around that one which takes the goods, if it's cut off
}

// The place that the warehouse is told.
pub fn Order.destination(self) -> Str { @by_way_of else @place }

pub type Status = waiting | partial | covered | expired | withdrawn | replaced

// Why a request no longer stands.
pub type Ending = withdrawn | replaced(by: Text)

// Enough of a notice to tell whether a later one has news. `accepted` adds up all of its items.
pub data Progress { status: Status, accepted: Int }

pub type Event =
  | received(Report)  // If it's a correction, this also ends the old request.
  | withdrawn(arrival: Size)
  | merged  // all the reports and withdrawals that were being held
  | ordered(Order)
  | answered(order_id: Text, accepted: Int)
  | told(arrival: Size, progress: Progress)

// An event that can't follow the ones before it. The ledger is left as it was.
pub table Conflict | message: LogLine {
  repeated_report  | "that request was already received"
  no_such_report   | "that request was never received"
  ended_report     | "that request no longer stands"
  unneeded_order   | "that order isn't needed"
  wrong_place      | "an order can only go by way of a place around its own"
  no_such_order    | "no order with that id is waiting for an answer"
  wrong_quantity   | "a warehouse can only accept from 0 to the quantity that was ordered"
}

pub Conflict is Shown {
  fn text(self) -> LogLine { @message }
}

pub type Ledger {
  // In order of arrival. Those from `merged_count` on are still being held.
  pub readonly reports: List<Report> = [],
  pub readonly merged_count: Size = 0,
  arrivals: Map<(Text, Text), Size> = Map(),
  // Each report's turn in the queue. That's its own position, unless it took over an earlier one's.
  turns: List<Size> = [],
  // The corrections and withdrawals that are being held, and those that have been merged, by the
  // position of the report that they end.
  pub readonly held_endings: Map<Size, Ending> = Map(),
  pub readonly endings: Map<Size, Ending> = Map(),
  pub readonly backlogs: Map<Subject, Backlog> = Map(),
  // The orders that haven't been answered, by id. They count as on the way.
  pub readonly unanswered: Map<Text, Order> = Map(),
  // What each report's team last heard.
  pub readonly told: List<Progress?> = [],
}
  claim @merged_count <= @reports.size and @told.size == @reports.size
  claim every _, backlog in @backlogs { backlog.has_nothing_newer_than(@merged_count) }

  // No merged report is forgotten. Each of its items has been met, or is in the queue.
  claim every arrival in 0..@merged_count {
    every item, _ in @reports[arrival].items {
      is_merged(@backlogs, @reports[arrival], arrival, item)
    }
  }

  // Reports are never added together. A place's own figure is one that some team reported.
  claim comes_from(@backlogs, @reports, @merged_count)

  // An unanswered order counts as on the way, to its place and to those around it.
  claim every subject: Subject {
    every place: Text {
      (@backlogs.get(subject)?.awaited(place) else 0)
        == @unanswered.values().sum(order => part_for(order, subject, place, order.quantity))
    }
  }

pub spec fn is_merged(
  backlogs: Map<Subject, Backlog>,
  report: Report,
  arrival: Size,
  item: Text,
) -> Bool {
  Request { place, period, urgency, .. } = report.request
  backlogs.get(Subject { item, period }) is some(backlog)
    and report.items.get(item) is some(quantity)
    and backlog.reported(place) >= quantity
    and backlog.remembers(place, quantity, Rank { urgency, arrival })
}

spec fn comes_from(backlogs: Map<Subject, Backlog>, reports: [Report], count: Int) -> Bool {
  every subject, backlog in backlogs {
    every place: Text {
      backlog.reported(place) == 0 or any at, report in reports {
        at < count
          and report.request.place == place
          and report.request.period == subject.period
          and report.items.get(subject.item) is some(quantity)
          and quantity == backlog.reported(place)
      }
    }
  }
}

// The quantity if the order is for this item and period, and for this place or one inside it.
pub spec fn part_for(order: Order, subject: Subject, place: Str, quantity: Int) -> Int {
  if order.subject == subject and plan.is_within(order.place, place) { quantity } else { 0 }
}

// The quantity if the order is for this item and period, and is delivered to this place or one
// inside it.
spec fn part_to(order: Order, subject: Subject, place: Str, quantity: Int) -> Int {
  if order.subject == subject and plan.is_within(order.destination(), place) { quantity } else { 0 }
}

// All else that counts as on the way. `new` and `apply` claim that it's what warehouses accepted.
pub spec fn Ledger.shipped(self, subject: Subject, place: Str) -> Int {
  @backlogs.get(subject)?.shipped(place) else 0
}

pub spec fn Ledger.promised(self, subject: Subject, place: Str) -> Int {
  @backlogs.get(subject)?.promised(place) else 0
}

// What has been accepted for a place and those inside it, with all that may yet be, is never more
// than it needs.
pub proof fn no_place_is_oversupplied(ledger: Ledger, subject: Subject, place: Text) {
  claim ledger.shipped(subject, place)
      + ledger.unanswered.values().sum(order => part_for(order, subject, place, order.quantity))
    <= (ledger.backlogs.get(subject)?.need(place) else 0)
}

// That also holds of all that's set aside for a place, wherever it's delivered.
pub proof fn no_place_is_overpromised(ledger: Ledger, subject: Subject, place: Text) {
  claim ledger.promised(subject, place)
      + ledger.unanswered.values().sum(order => part_for(order, subject, place, order.quantity))
    <= (ledger.backlogs.get(subject)?.need(place) else 0)
}

pub fn Ledger.new() -> Ledger {
  claim every subject: Subject {
    every place: Text { result.shipped(subject, place) == 0 }
  }

  Ledger {}
}

// Returns the position in `reports` of a team's request.
pub fn Ledger.find(self, team: Str, id: Str) -> Size? { @arrivals.get((team, id)) }

pub fn Ledger.is_holding(self) -> Bool {
  @merged_count < @reports.size or not @held_endings.is_empty()
}

// The correction or withdrawal that has been taken for a report, even if it's still being held.
pub fn Ledger.taken_ending(self, arrival: Size) -> Ending? {
  @endings.get(arrival) else @held_endings.get(arrival)
}

fn Ledger.rank(self, arrival: Size) -> Rank {
  Rank { urgency: @reports[arrival].request.urgency, arrival: @turns[arrival] }
}

pub fn Ledger.cover(self, subject: Subject, place: Str) -> Cover {
  claim result.accepted == (@backlogs.get(subject)?.promised(place) else 0)

  @backlogs.get(subject)?.cover(place) else Cover {}
}

pub fn Ledger.apply(edit self, event: Event, sharing: Sharing = current_sharing) {
  // An order stays unanswered until an answer to that very order is applied.
  claim every id, order in old @unanswered {
    @unanswered.get(id) == order or (event is :answered(answered_id, _) and answered_id == id)
  }

  claim if succeeds and event is :ordered(order) { @unanswered.get(order.id) == order }

  // An answer ends its order, and of that order just what was accepted still counts. No other
  // event makes or loses goods.
  claim if succeeds and event is :answered(id, _) { not @unanswered.has(id) }
  claim every subject: Subject {
    every place: Text {
      @shipped(subject, place)
        == (old self).shipped(subject, place)
          + if succeeds and event is :answered(id, accepted) {
            part_to((old @unanswered)[id], subject, place, accepted)
          } else {
            0
          }
    }
  }

  // What's accepted counts for the place that the order was for, wherever it's delivered.
  claim if succeeds and event is :answered(id, accepted) {
    Order { subject, place, .. } = (old @unanswered)[id]
    @promised(subject, place) >= (old self).promised(subject, place) + accepted
  }

  claim if succeeds and event is :received(report) {
    @reports == old @reports + [report]
  } else {
    @reports == old @reports
  }

  claim @merged_count == if event is :merged { @reports.size } else { old @merged_count }

  // An answer is only refused if there's no such order, or it doesn't fit the order.
  claim if event is :answered(id, accepted) {
    succeeds == ((old @unanswered).get(id) is some(order) and 0 <= accepted <= order.quantity)
  }

  match event {
    :received(report) => @receive(report)
    :withdrawn(arrival) => @hold_ending(arrival, :withdrawn)
    :merged => @merge(sharing)
    :ordered(order) => @place(order)
    :answered(order_id, accepted) => @settle(order_id, accepted, sharing)
    :told(arrival, progress) => {
      if arrival >= @told.size { fail Conflict.no_such_report }
      @told[arrival] = progress
    }
  }
}

fn Ledger.receive(edit self, report: Report) {
  Request { team, id, place, period, replaces, .. } = report.request
  if @find(team, id) is not none { fail Conflict.repeated_report }

  var turn = @reports.size
  if replaces is some(old_id) {
    arrival = @find(team, old_id) else fail Conflict.no_such_report
    @hold_ending(arrival, :replaced(id))
    earlier = @reports[arrival].request
    if earlier.place == place and earlier.period == period { turn = @turns[arrival] }
  }

  @arrivals[(team, id)] = @reports.size
  @reports.push(report)
  @turns.push(turn)
  @told.push(none)
}

fn Ledger.hold_ending(edit self, arrival: Size, take ending: Ending) {
  if arrival >= @reports.size { fail Conflict.no_such_report }
  if @taken_ending(arrival) is not none { fail Conflict.ended_report }
  @held_endings[arrival] = ending
}

spec fn have_same_orders(before: Map<Subject, Backlog>, after: Map<Subject, Backlog>) -> Bool {
  every subject: Subject {
    every place: Text {
      (after.get(subject)?.awaited(place) else 0) == (before.get(subject)?.awaited(place) else 0)
        and (after.get(subject)?.shipped(place) else 0)
          == (before.get(subject)?.shipped(place) else 0)
    }
  }
}

fn Ledger.merge(edit self, sharing: Sharing) {
  claim have_same_orders(old @backlogs, @backlogs) and @merged_count == @reports.size

  var changed = Set<Subject>()
  for arrival, ending in copy @held_endings { @end(arrival, ending, edit changed) }
  @held_endings.clear()
  lowered = copy changed
  while @merged_count < @reports.size { @merge_next(edit changed) }

  for subject in lowered { @free_goods(subject) }
  for subject in changed { @share_out(subject, sharing) }
}

fn Ledger.end(edit self, arrival: Size, ending: Ending, edit changed: Set<Subject>) {
  @endings[arrival] = ending
  if arrival >= @merged_count { return }

  Report { request, items } = @reports[arrival]
  rank = @rank(arrival)
  for item, _ in items {
    subject = Subject { item, period: request.period }
    @backlogs[subject].revise(request.place, 0, rank)
    changed.add(subject)
  }
}

fn Ledger.free_goods(edit self, subject: Subject) {
  claim have_same_orders(old @backlogs, @backlogs)

  @backlogs[subject].free_goods()
}

fn Ledger.share_out(edit self, subject: Subject, sharing: Sharing) {
  claim have_same_orders(old @backlogs, @backlogs)

  @backlogs[subject].share_out(sharing)
}

fn Ledger.merge_next(edit self, edit changed: Set<Subject>) {
  claim have_same_orders(old @backlogs, @backlogs)

  arrival = @merged_count
  @merged_count += 1
  if @endings.has(arrival) { return }

  Report { request, items } = @reports[arrival]
  rank = @rank(arrival)
  for item, quantity in items {
    invariant have_same_orders(old @backlogs, @backlogs)
    invariant every _, backlog in @backlogs { backlog.has_nothing_newer_than(arrival) }
    invariant comes_from(@backlogs, @reports, arrival + 1)
    invariant every earlier in 0..arrival {
      every name, _ in @reports[earlier].items {
        is_merged(@backlogs, @reports[earlier], earlier, name)
      }
    }

    invariant every name, _ in items {
      _rest.has(name) or is_merged(@backlogs, @reports[arrival], arrival, name)
    }

    subject = Subject { item, period: request.period }
    edit backlog = @backlogs.get_or_insert(subject, Backlog.new())
    if rank.arrival == arrival {
      backlog.report(request.place, quantity, rank)
    } else {
      backlog.revise(request.place, quantity, rank)
    }

    changed.add(subject)
  }
}

fn Ledger.place(edit self, order: Order) {
  if order.quantity <= 0 or @unanswered.has(order.id) { fail Conflict.unneeded_order }
  edit backlog = @backlogs.get(order.subject) else fail Conflict.unneeded_order
  if order.by_way_of is some(outer) and not backlog.is_within(order.place, outer) {
    fail Conflict.wrong_place
  }

  if not backlog.order(order.place, order.quantity) { fail Conflict.unneeded_order }
  @unanswered[order.id] = order
}

fn Ledger.settle(edit self, order_id: Str, accepted: Int, sharing: Sharing) {
  order = @unanswered.get(order_id) else fail Conflict.no_such_order
  if not 0 <= accepted <= order.quantity { fail Conflict.wrong_quantity }
  @backlogs[order.subject].settle(
    order.place,
    order.destination(),
    order.quantity,
    accepted,
    sharing,
  )
  @unanswered.swap_remove(order_id)
}
