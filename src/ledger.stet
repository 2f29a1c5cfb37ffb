// All that the worker has to remember. It only changes by events, so replaying them rebuilds it.
import ./backlog { Backlog, Cover, Rank, Sharing, Urgency }
import ./requests { Report }

// Needs for different items or periods have nothing to do with each other.
pub data Subject { item: Text, period: Text }

pub data Order {
  id: Text,
  warehouse: Text,
  subject: Subject,
  place: Text,
  quantity: Int,
  urgency: Urgency,
}

pub type Status = waiting | partial | covered | expired

// Enough of a notice to tell whether a later one has news. `accepted` adds up all of its items.
pub data Progress { status: Status, accepted: Int }

pub type Event =
  | received(Report)
  | merged  // all the reports that were being held
  | ordered(Order)
  | answered(order_id: Text, accepted: Int)
  | told(arrival: Size, progress: Progress)

// An event that can't follow the ones before it. The ledger is left as it was.
pub table Conflict | message: LogLine {
  repeated_report  | "that request was already received"
  no_such_report   | "that request was never received"
  unneeded_order   | "that order isn't needed"
  no_such_order    | "no order with that id is waiting for an answer"
  wrong_quantity   | "a warehouse can only accept from 0 to the quantity that was ordered"
}

pub Conflict is Shown {
  fn text(self) -> LogLine { @message }
}

pub type Ledger {
  // In order of arrival. Those from `merged_count` on are still being held.
  pub readonly reports: List<Report> = [],
  pub readonly merged_count: Size = 0,
  arrivals: Map<(Text, Text), Size> = Map(),
  pub readonly backlogs: Map<Subject, Backlog> = Map(),
  // The orders that haven't been answered, by id. They count as on the way.
  pub readonly unanswered: Map<Text, Order> = Map(),
  // What each report's team last heard.
  pub readonly told: List<Progress?> = [],
}

pub fn Ledger.new() -> Ledger { Ledger {} }

// Returns the position in `reports` of a team's request.
pub fn Ledger.find(self, team: Str, id: Str) -> Size? { @arrivals.get((team, id)) }

pub fn Ledger.is_holding(self) -> Bool { @merged_count < @reports.size }

pub fn Ledger.cover(self, subject: Subject, place: Str) -> Cover {
  @backlogs.get(subject)?.cover(place) else Cover {}
}

pub fn Ledger.apply(edit self, event: Event, sharing: Sharing = :by_district_urgency) {
  // An order stays unanswered until an answer to that very order is applied.
  claim every id, order in old @unanswered {
    @unanswered.get(id) == order or (event is :answered(answered_id, _) and answered_id == id)
  }

  claim if succeeds and event is :ordered(order) { @unanswered.get(order.id) == order }

  match event {
    :received(report) => @receive(report)
    :merged => @merge(sharing)
    :ordered(order) => @place(order)
    :answered(order_id, accepted) => @settle(order_id, accepted, sharing)
    :told(arrival, progress) => {
      if arrival >= @told.size { fail Conflict.no_such_report }
      @told[arrival] = progress
    }
  }
}

fn Ledger.receive(edit self, report: Report) {
  if @find(report.request.team, report.request.id) is not none { fail Conflict.repeated_report }
  @arrivals[(report.request.team, report.request.id)] = @reports.size
  @reports.push(report)
  @told.push(none)
}

fn Ledger.merge(edit self, sharing: Sharing) {
  var changed = Set<Subject>()
  for arrival in @merged_count..@reports.size {
    Report { request, items } = @reports[arrival]
    for item, quantity in items {
      subject = Subject { item, period: request.period }
      edit backlog = @backlogs.get_or_insert(subject, Backlog.new())
      backlog.report(request.place, quantity, Rank { urgency: request.urgency, arrival })
      changed.add(subject)
    }
  }

  for subject in changed { @backlogs[subject].share_out(sharing) }
  @merged_count = @reports.size
}

fn Ledger.place(edit self, order: Order) {
  if order.quantity <= 0 or @unanswered.has(order.id) { fail Conflict.unneeded_order }
  edit backlog = @backlogs.get(order.subject) else fail Conflict.unneeded_order
  if not backlog.order(order.place, order.quantity) { fail Conflict.unneeded_order }
  @unanswered[order.id] = order
}

fn Ledger.settle(edit self, order_id: Str, accepted: Int, sharing: Sharing) {
  order = @unanswered.get(order_id) else fail Conflict.no_such_order
  if not 0 <= accepted <= order.quantity { fail Conflict.wrong_quantity }
  @backlogs[order.subject].settle(order.place, order.quantity, accepted, sharing)
  @unanswered.swap_remove(order_id)
}
