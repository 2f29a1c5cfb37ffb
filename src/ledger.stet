// All that the worker has to remember. It only changes by events, so replaying them rebuilds it.
part ledger_terms

import ./backlog {
  Backlog, Cover, Rank, Urgency, charts_still_fit, demand_stands, has_revised, has_same_standing,
  keeps_charts, keeps_from_above, keeps_promises, largest_report_stands,
}
import ./editions { Edition, Freeing, current_edition }
import ./plan
import ./requests { Report, Request }

// Needs for different items or periods have nothing to do with each other.
pub data Subject { item: Text, period: Text }

pub data Order {
  id: Text,
  warehouse: Text,
  subject: Subject,
  place: Text,  // whose need it counts toward
  quantity: Int,
  urgency: Urgency,
  by_way_of: Text? = none,  // the place around that one which takes the goods, if it's cut off
}

// The place that the warehouse is told.
pub fn Order.destination(self) -> Str { @by_way_of else @place }

pub type Status = waiting | partial | covered | expired | withdrawn | replaced

// Why a request no longer stands.
pub type Ending = withdrawn | replaced(by: Text)

// Enough of a notice to tell whether a later one has news. `accepted` adds up all of its items.
pub data Progress { status: Status, accepted: Int }

pub type Event =
  | received(Report)  // If it's a correction, this also ends the old request.
  | withdrawn(arrival: Size)
  | merged  // all the reports and withdrawals that were being held
  | ordered(Order)
  | answered(order_id: Text, accepted: Int)
  | told(arrival: Size, progress: Progress)

// An event that can't follow the ones before it. The ledger is left as it was.
pub table Conflict | message: LogLine {
  repeated_report  | "that request was already received"
  no_such_report   | "that request was never received"
  ended_report     | "that request no longer stands"
  unneeded_order   | "that order isn't needed"
  wrong_place      | "an order can only go by way of a place around its own"
  no_such_order    | "no order with that id is waiting for an answer"
  wrong_quantity   | "a warehouse can only accept from 0 to the quantity that was ordered"
}

pub Conflict is Shown {
  fn text(self) -> LogLine { @message }
}

pub type Ledger {
  // In order of arrival, so an `arrival` is a position here. Those from `merged_count` on are still
  // being held.
  pub readonly reports: List<Report> = [],
  pub readonly merged_count: Size = 0,
  arrivals: Map<(Text, Text), Size> = Map(),
  // Each report's turn in the queue. That's its own position, unless it took over an earlier one's.
  turns: List<Size> = [],
  // The corrections and withdrawals that are being held, and those that have been merged, by the
  // position of the report that they end.
  pub readonly held_endings: Map<Size, Ending> = Map(),
  pub readonly endings: Map<Size, Ending> = Map(),
  pub readonly backlogs: Map<Subject, Backlog> = Map(),
  // The orders that haven't been answered, by id. They count as on the way.
  pub readonly unanswered: Map<Text, Order> = Map(),
  // What each report's team last heard.
  pub readonly told: List<Progress?> = [],
}
  claim @merged_count <= @reports.size and @told.size == @reports.size
  claim every _, backlog in @backlogs { backlog.has_nothing_newer_than(@merged_count) }

  claim @turns.size == @reports.size and every arrival, turn in @turns { turn <= arrival }
  claim every arrival, _ in @endings { arrival < @reports.size }
  claim every arrival, _ in @held_endings { arrival < @reports.size and not @endings.has(arrival) }

  // A turn only passes to a later report once the earlier one has ended.
  claim every later, turn in @turns {
    every earlier in 0..later {
      if @turns[earlier] == turn {
        @endings.has(earlier) or (later >= @merged_count and @held_endings.has(earlier))
      }
    }
  }

  // The reports that stand in the backlogs are exactly those that are merged and haven't ended.
  claim every arrival in 0..@merged_count {
    @endings.has(arrival) or every item, _ in @reports[arrival].items {
      is_merged(@backlogs, @reports[arrival], @turns[arrival], item)
    }
  }
  claim comes_from(@backlogs, @reports, @turns, @merged_count, @endings)

  // An unanswered order counts as on the way, to its place and to those around it.
  claim every subject: Subject {
    every place: Text {
      (@backlogs.get(subject)?.awaited(place) else 0)
        == @unanswered.values().sum(order => part_for(order, subject, place, order.quantity))
    }
  }

pub fn Ledger.new() -> Ledger {
  claim every subject: Subject {
    every place: Text { result.shipped(subject, place) == 0 }
  }

  Ledger {}
}

// Returns the position in `reports` of a team's request.
pub fn Ledger.find(self, team: Str, id: Str) -> Size? { @arrivals.get((team, id)) }

pub fn Ledger.is_holding(self) -> Bool {
  @merged_count < @reports.size or not @held_endings.is_empty()
}

// The correction or withdrawal that has been taken for a report, even if it's still being held.
pub fn Ledger.taken_ending(self, arrival: Size) -> Ending? {
  @endings.get(arrival) else @held_endings.get(arrival)
}

fn Ledger.rank(self, arrival: Size) -> Rank {
  Rank { urgency: @reports[arrival].request.urgency, turn: @turns[arrival] }
}

pub fn Ledger.cover(self, subject: Subject, place: Str) -> Cover {
  claim result.accepted == (@backlogs.get(subject)?.promised(place) else 0)

  @backlogs.get(subject)?.cover(place) else Cover {}
}

pub fn Ledger.apply(edit self, event: Event, edition: Edition = current_edition) {
  // An order stays unanswered until an answer to that very order is applied.
  claim every id, order in old @unanswered {
    @unanswered.get(id) == order or (event is :answered(answered_id, _) and answered_id == id)
  }

  claim if succeeds and event is :ordered(order) { @unanswered.get(order.id) == order }
  claim if succeeds and event is :ordered(order) { (old self).has_room_for(order) }

  // An answer ends its order, and of that order just what was accepted still counts. No other
  // event makes or loses goods.
  claim if succeeds and event is :answered(id, _) { not @unanswered.has(id) }
  claim every subject: Subject {
    every place: Text {
      @shipped(subject, place)
        == (old self).shipped(subject, place)
          + if succeeds and event is :answered(id, accepted) {
            part_to((old @unanswered)[id], subject, place, accepted)
          } else {
            0
          }
    }
  }

  // What's accepted counts for the place that the order was for, wherever it's delivered. If a
  // need has gone, that's up to what the place still reports.
  claim if succeeds and event is :answered(id, accepted) {
    Order { subject, place, .. } = (old @unanswered)[id]
    owed = (old self).promised(subject, place) + accepted
    backlog = (old @backlogs)[subject]
    @promised(subject, place)
      >= if backlog.has_lost_need_around(place) { min(owed, backlog.reported(place)) } else { owed }
  }

  // No event takes back what a place was promised, up to its largest report that counts.
  claim every_backlog_keeps_promises(old @backlogs, @backlogs)

  // Nor does any take goods from above away from a request that stands, even one that's being held.
  claim if edition.freeing is :beyond_requests { every_request_keeps_from_above(old self, self) }

  claim if event is :merged {
    succeeds
  } else {
    every_backlog_keeps_charts(old @backlogs, @backlogs)
  }

  // A report is only ended by its own correction or withdrawal, just once and for good.
  claim every arrival: Size {
    if succeeds and (old self).ending_by(event, arrival) is some(ending) {
      (old self).taken_ending(arrival) is none and @taken_ending(arrival) == ending
    } else {
      @taken_ending(arrival) == (old self).taken_ending(arrival)
    }
  }

  claim if succeeds and event is :received(report) and report.request.replaces is not none {
    (old self).replaced_by(report.request) is not none
  }

  // It stops counting in the very merge in which its correction starts to.
  claim every arrival: Size {
    @counts(arrival)
      == if event is :merged {
        arrival < @reports.size and @taken_ending(arrival) is none
      } else {
        (old self).counts(arrival)
      }
  }

  // A correction for the same place and period has the old report's turn, and any other is new.
  claim if succeeds and event is :received(report) {
    Request { place, period, .. } = report.request
    turn = match (old self).replaced_by(report.request) {
      some(at) if @reports[at].request.place == place and @reports[at].request.period == period =>
        (old @turns)[at]
      else => old @reports.size
    }

    @turns == old @turns + [turn]
  } else {
    @turns == old @turns
  }

  claim if succeeds and event is :received(report) {
    @reports == old @reports + [report]
  } else {
    @reports == old @reports
  }

  claim @merged_count == if event is :merged { @reports.size } else { old @merged_count }

  // An answer is only refused if there's no such order, or it doesn't fit the order.
  claim if event is :answered(id, accepted) {
    succeeds == ((old @unanswered).get(id) is some(order) and 0 <= accepted <= order.quantity)
  }

  match event {
    :received(report) => @receive(report)
    :withdrawn(arrival) => @hold_ending(arrival, :withdrawn)
    :merged => @merge(edition)
    :ordered(order) => @place(order)
    :answered(order_id, accepted) => @settle(order_id, accepted, edition)
    :told(arrival, progress) => {
      if arrival >= @told.size { fail Conflict.no_such_report }
      @told[arrival] = progress
    }
  }
}

fn Ledger.receive(edit self, report: Report) {
  Request { team, id, place, period, replaces, .. } = report.request
  if @find(team, id) is not none { fail Conflict.repeated_report }

  var turn = @reports.size
  if replaces is some(old_id) {
    arrival = @find(team, old_id) else fail Conflict.no_such_report
    @hold_ending(arrival, :replaced(id))
    earlier = @reports[arrival].request
    if earlier.place == place and earlier.period == period { turn = @turns[arrival] }
  }

  @arrivals[(team, id)] = @reports.size
  @reports.push(report)
  @turns.push(turn)
  @told.push(none)
}

fn Ledger.hold_ending(edit self, arrival: Size, take ending: Ending) {
  if arrival >= @reports.size { fail Conflict.no_such_report }
  if @taken_ending(arrival) is not none { fail Conflict.ended_report }
  @held_endings[arrival] = ending
}

fn Ledger.merge(edit self, edition: Edition) {
  claim every_backlog_has_same_orders(old @backlogs, @backlogs) and @merged_count == @reports.size
  claim every_backlog_keeps_promises(old @backlogs, @backlogs)
  claim if edition.freeing is :beyond_requests { every_request_keeps_from_above(old self, self) }
  claim every arrival: Size {
    @endings.get(arrival) == (old self).taken_ending(arrival) and not @held_endings.has(arrival)
  }

  var changed = Set<Subject>()
  held = @held_endings.keys()
  for at, arrival in held {
    invariant every_backlog_keeps_all_goods(old @backlogs, @backlogs)
    invariant every it: Size { @taken_ending(it) == (old self).taken_ending(it) }
    invariant every it, _ in @held_endings { held[at..].has(it) }

    @end(arrival, edit changed)
    if arrival >= @merged_count { @note_kept_goods(arrival, edition.freeing, edit changed) }
  }

  lowered = copy changed
  while @merged_count < @reports.size {
    invariant every_backlog_keeps_all_goods(old @backlogs, @backlogs)

    @merge_next(edit changed)
  }

  for subject in changed {
    invariant every_backlog_has_same_orders(old @backlogs, @backlogs)
      and every_backlog_keeps_promises(old @backlogs, @backlogs)
    invariant if edition.freeing is :beyond_requests {
      every_backlog_keeps_from_above(old @backlogs, @backlogs)
    }

    @share_out(subject, lowered.has(subject), edition)
  }

  proof counted_reports_are_within_largest(self)
}

// Adds the subjects whose goods may have been kept for a request while it was being held.
fn Ledger.note_kept_goods(self, arrival: Size, freeing: Freeing, edit changed: Set<Subject>) {
  if freeing is not :beyond_requests { return }
  Report { request, items } = @reports[arrival]
  for item, _ in items {
    subject = Subject { item, period: request.period }
    if @backlogs.has(subject) { changed.add(subject) }
  }
}

// Takes a report out of the backlogs. One that's still being held never gets there.
fn Ledger.end(edit self, arrival: Size, edit changed: Set<Subject>) {
  claim every_backlog_keeps_all_goods(old @backlogs, @backlogs)
  claim every it: Size {
    @taken_ending(it) == (old self).taken_ending(it)
      and @held_endings.has(it) == ((old @held_endings).has(it) and it != arrival)
  }

  rank = @rank(arrival)
  ending = @held_endings.swap_remove(arrival) else panic("only a held ending is merged")
  if arrival < @merged_count {
    Report { request, items } = @reports[arrival]
    for item, _ in items {
      invariant every_backlog_keeps_all_goods(old @backlogs, @backlogs)
      invariant every _, backlog in @backlogs { backlog.has_nothing_newer_than(@merged_count) }
      invariant every subject, backlog in @backlogs {
        is_done = subject.period == request.period
          and items.has(subject.item)
          and not _rest.has(subject.item)
        (old @backlogs).get(subject) is some(before)
          and if is_done {
            has_revised(before, backlog, request.place, 0, rank)
          } else {
            identical(before, backlog)
          }
      }

      subject = Subject { item, period: request.period }
      @backlogs[subject].revise(request.place, 0, rank)
      changed.add(subject)
    }
  }

  @endings[arrival] = ending
}

fn Ledger.share_out(edit self, subject: Subject, is_lowered: Bool, edition: Edition) {
  claim every_backlog_has_same_orders(old @backlogs, @backlogs)
    and every_backlog_keeps_promises(old @backlogs, @backlogs)
  claim every it, before in old @backlogs { has_same_standing(before, @backlogs[it]) }
  claim if edition.freeing is :beyond_requests {
    every_backlog_keeps_from_above(old @backlogs, @backlogs)
  }

  if is_lowered { @backlogs[subject].free_goods(edition.freeing) }
  @backlogs[subject].share_out(edition.sharing)
}

fn Ledger.merge_next(edit self, edit changed: Set<Subject>) {
  proved require @merged_count < @reports.size and every it: Size { not @held_endings.has(it) }
  claim every_backlog_keeps_all_goods(old @backlogs, @backlogs)

  arrival = @merged_count
  rank = @rank(arrival)
  @merged_count += 1
  if @endings.has(arrival) { return }

  Report { request, items } = @reports[arrival]
  for item, quantity in items {
    invariant every_backlog_keeps_all_goods(old @backlogs, @backlogs)
    invariant every _, backlog in @backlogs { backlog.has_nothing_newer_than(arrival) }
    invariant comes_from(@backlogs, @reports, @turns, arrival + 1, @endings)
    invariant every earlier in 0..arrival {
      @endings.has(earlier) or every name, _ in @reports[earlier].items {
        is_merged(@backlogs, @reports[earlier], @turns[earlier], name)
      }
    }

    invariant every name, _ in items {
      _rest.has(name) or is_merged(@backlogs, @reports[arrival], @turns[arrival], name)
    }

    subject = Subject { item, period: request.period }
    edit backlog = @backlogs.get_or_insert(subject, Backlog.new())
    if rank.turn == arrival {
      backlog.report(request.place, quantity, rank)
    } else {
      backlog.revise(request.place, quantity, rank)
    }

    changed.add(subject)
  }
}

fn Ledger.place(edit self, order: Order) {
  claim every_backlog_keeps_charts(old @backlogs, @backlogs)

  if order.quantity <= 0 or @unanswered.has(order.id) { fail Conflict.unneeded_order }
  edit backlog = @backlogs.get(order.subject) else fail Conflict.unneeded_order
  if order.by_way_of is some(outer) and not backlog.is_within(order.place, outer) {
    fail Conflict.wrong_place
  }

  is_needed = backlog.order(order.place, order.quantity)
  proof charts_still_fit((old @backlogs)[order.subject], backlog)
  if not is_needed { fail Conflict.unneeded_order }
  @unanswered[order.id] = order
}

fn Ledger.settle(edit self, order_id: Str, accepted: Int, edition: Edition) {
  claim if edition.freeing is :beyond_requests { every_request_keeps_from_above(old self, self) }
  claim every_backlog_keeps_charts(old @backlogs, @backlogs)

  order = @unanswered.get(order_id) else fail Conflict.no_such_order
  if not 0 <= accepted <= order.quantity { fail Conflict.wrong_quantity }
  @backlogs[order.subject].settle(
    order.place,
    order.destination(),
    order.quantity,
    accepted,
    edition,
    place => largest_request(@reports[@merged_count..], order.subject, place),
  )
  proof charts_still_fit((old @backlogs)[order.subject], @backlogs[order.subject])
  @unanswered.swap_remove(order_id)
  proof counted_reports_are_within_largest(self)
}

fn largest_request(reports: [Report], subject: Subject, place: Str) -> Int {
  claim every report in reports {
    if report.request.place == place and report.request.period == subject.period {
      result >= (report.items.get(subject.item) else 0)
    }
  }

  var largest = 0
  for Report { request, items } in reports {
    if request.place == place and request.period == subject.period {
      largest = max(largest, items.get(subject.item) else 0)
    }
  }

  largest
}
