// The event loop. It owns all the state, and other tasks do all the waiting: one reads requests,
// one prints notices, and there's a courier for each warehouse.
import io
import queue
import tasks
import uuid
import web
import ./dispatch { Dispatcher, Now, Outcome }
import ./journal { Journal }
import ./ledger { Ledger, Order }
import ./lineup { Lineup }
import ./notices { Bulletin }
import ./plan { InvalidPlan, Plan }
import ./requests { Refusal, Request }
import ./warehouse

// How often the loop looks at the time when nothing happens.
const tick = 200ms

// Progress within this time is gathered into one notice.
const notice_interval = 1s

// The most messages that are handled, and saved, at once.
const batch_size = 1024

pub data Setup { plan: Plan, warehouses: Map<Text, web.Client>, hold: Duration, retry: Duration }

// The plan may change between runs, but it has to keep the names that are still in use. Under a new
// name, a place or an item would be supplied a second time.
pub fn Setup.check_fits(self, ledger: Ledger, now: Moment) {
  for id, order in ledger.unanswered {
    if not @warehouses.has(order.warehouse) {
      fail InvalidPlan { reason: "the warehouse '{order.warehouse}' has yet to answer order {id}" }
    }
  }

  for report in ledger.reports {
    if not @plan.is_open(report.request.period, now) { continue }
    if not @plan.places.has(report.request.place) {
      fail InvalidPlan { reason: "the place '{report.request.place}' is still in use" }
    }

    for item, _ in report.items {
      if not @plan.items.has(item) {
        fail InvalidPlan { reason: "the item '{item}' is still in use" }
      }
    }
  }
}

type Message =
  | line(List<u8>)
  | input_ended
  | called(warehouse: Text, Outcome)
  | printed
  | stream_failed(io.Error)

shared port Inbox = queue.Queue<Message> { handle }
shared port Couriers = queue.Queue<Order> { handle }
shared port Printer = queue.Queue<Text> { handle }

fn inbox(take it: queue.Request<Message>) -> queue.Response<Message> { Inbox.handle(it) }
fn couriers(take it: queue.Request<Order>) -> queue.Response<Order> { Couriers.handle(it) }
fn printer(take it: queue.Request<Text>) -> queue.Response<Text> { Printer.handle(it) }

// Returns once the input has ended, every order is answered, and every team has heard the outcome.
pub fn run(setup: Setup, take journal: Journal) {
  var dispatcher =
    Dispatcher.new(setup.warehouses.keys(), setup.retry, "{uuid.v4(Random.bytes(16))}")
  for _, order in journal.ledger.unanswered { dispatcher.resume(order) }

  lineup = Lineup.new(setup.warehouses.keys())
  var worker = Worker { journal, dispatcher, lineup, started: Clock.monotonic() }
  with Inbox = queue.Queue<Message>.new(batch_size),
      Couriers = queue.Queue<Order>.new(setup.warehouses.size),
      Printer = queue.Queue<Text>.new(1) {
    tasks.cancel_when(
      () => worker.work(setup),
      () => {
        _ = tasks.all(read_requests, print_notices, () => {
          tasks.each_index(setup.warehouses.size, _ => carry_orders(setup.warehouses))
        })
      },
    )
  }
}

// ## The tasks that wait. A `put` only returns false once the loop has ended.

fn read_requests() {
  var input = io.stdin()
  loop {
    line = input.read_line() catch e {
      _ = queue.put(inbox, :stream_failed(e))
      return
    }

    if not queue.put(inbox, :line(line else break)) { return }
  }

  _ = queue.put(inbox, :input_ended)
}

fn print_notices() {
  // A pipe takes a write of up to 4 KB whole or not at all, so a kill can't leave half a notice.
  claim before io.write_stdout(data) {
    data.ends_with("\n") and not data[..data.size - 1].has('\n')
  }

  while queue.pop(printer) is :ok(text) {
    for line in text.lines() {
      io.write_stdout("{line}\n") catch e {
        _ = queue.put(inbox, :stream_failed(e))
        return
      }
    }

    _ = queue.put(inbox, :printed)
  }
}

fn carry_orders(warehouses: Map<Text, web.Client>) {
  while queue.pop(couriers) is :ok(order) {
    outcome = warehouse.submit(warehouses[order.warehouse], order)
    _ = queue.put(inbox, :called(order.warehouse, outcome))
  }
}

// ## The loop

type Worker {
  journal: Journal,
  dispatcher: Dispatcher,
  lineup: Lineup,
  started: MonotonicTime,
  line_count: Int = 0,
  has_input_ended: Bool = false,
  hold_until: Duration? = none,
  refusals: Text = "",         // lines that are waiting to be printed
  repeats: Set<Size> = Set(),  // requests that were sent again, and get their status again
  printing: Bulletin? = none,
  next_notices: Duration = 0s,
  is_done: Bool = false,
}
  claim @dispatcher.has_charted(@journal.ledger)

// The input has ended, no order is unanswered, and every team has heard a final status.
spec fn Worker.has_finished(self) -> Bool {
  @has_input_ended and @journal.ledger.unanswered.size == 0 and every told in @journal.ledger.told {
    told?.status is some(:covered | :expired | :withdrawn | :replaced)
  }
}

fn Worker.work(edit self, setup: Setup) {
  proved require not @is_done and not @has_input_ended
  claim if succeeds {
    @has_finished() and Worker.handle(message: :input_ended) called
  }

  // Orders and notices have only one way out, which requires that everything is saved.
  claim never uses Couriers except [Worker.send_out]
  claim never uses Printer except [Worker.send_out]
  claim never uses network
  claim never uses Stdout

  while not @is_done {
    invariant not @is_done or @has_finished()
    invariant if @has_input_ended { Worker.handle(message: :input_ended) called }

    next = tasks.limit_waits(tick, () => queue.pop_many(inbox, batch_size))
    if tasks.cancel_reason() is some(reason) { fail reason }
    now = Now { calendar: Clock.now(), uptime: Clock.monotonic() - @started }
    if next is :ok(messages) {
      for message in messages { @handle(message, setup.plan, now) }
    }

    @end_hold_if_due(setup.hold, now)
    orders = @choose_orders(setup, now)
    text = @gather_notices(setup.plan, now)
    @journal.save()
    @send_out(orders, text)
  }
}

fn Worker.send_out(self, orders: [Order], text: Text?) {
  // Nothing is sent or printed that a crash could make the worker forget.
  proved require @journal.is_saved()

  for order in orders {
    if not queue.try_put(couriers, order) { panic("there's room for an order per warehouse") }
  }

  if text is some(lines) and not queue.try_put(printer, lines) { panic("the printer was idle") }
}

fn Worker.handle(edit self, message: Message, plan: Plan, now: Now) {
  claim @hold_until == old @hold_until and @is_done == old @is_done
  claim @has_input_ended == (old @has_input_ended or message is :input_ended)

  match message {
    :line(line) => {
      @line_count += 1
      if line.trim().is_empty() { return }
      @receive(line, plan, now) catch Refusal(refusal) {
        @refusals.add(notices.refusal_line(refusal, @line_count))
      }
    }
    :input_ended => @has_input_ended = true
    :called(name, outcome) => if @dispatcher.finish_call(name, outcome, @journal.ledger, now)
        is some(answer) {
      @journal.record(answer)
    } else {
      @log_unanswered(name)
    }
    :printed => {
      bulletin = @printing.take() else panic("only a bulletin is printed")
      for (arrival, progress) in bulletin.told {
        invariant @dispatcher.has_charted(@journal.ledger)

        @journal.record(:told(arrival, progress))
      }
    }
    :stream_failed(problem) => fail problem
  }
}

// Gives the operator what they need to ask the warehouse about the order, and to resolve it.
fn Worker.log_unanswered(self, name: Str) {
  for id, order in @journal.ledger.unanswered {
    if order.warehouse != name { continue }
    Order { quantity, subject, .. } = order
    place = order.destination()
    Log.line("order {id} to {name}, of {quantity} {subject.item} for {place}, is in doubt")
  }
}

fn Worker.receive(edit self, line: [u8], plan: Plan, now: Now) {
  match requests.parse(line) {
    :request(request) => @take_request(request, plan, now)
    :withdrawal(withdrawal) => @take_withdrawal(withdrawal.team, withdrawal.id)
  }
}

fn Worker.take_request(edit self, request: Request, plan: Plan, now: Now) {
  if @journal.ledger.find(request.team, request.id) is some(arrival) {
    @repeats.add(arrival)
    if @journal.ledger.reports[arrival].request != request {
      still = if @journal.ledger.taken_ending(arrival) is none { "still" } else { "no longer" }
      fail request.refusal("an earlier request has this id, and that one {still} stands")
    }

    return
  }

  report = requests.check(request, plan, now.calendar)
  if request.replaces is some(old_id) {
    _ = find_standing(@journal.ledger, request.team, request.id, old_id)
  }

  @journal.record(:received(report))
}

fn Worker.take_withdrawal(edit self, team: Str, id: Str) {
  if @journal.ledger.find(team, id) is some(arrival)
      and @journal.ledger.taken_ending(arrival) == :withdrawn {
    @repeats.add(arrival)
    return
  }

  @journal.record(:withdrawn(find_standing(@journal.ledger, team, id, id)))
}

// Returns the position of the request that a line would end, or else refuses that line.
fn find_standing(ledger: Ledger, team: Str, id: Str, old_id: Str) -> Size {
  arrival = ledger.find(team, old_id)
    else fail Refusal { team, id, reason: "there's no request '{old_id}'" }
  if ledger.taken_ending(arrival) is not none {
    fail Refusal { team, id, reason: "request '{old_id}' no longer stands" }
  }

  arrival
}

// The first request starts the hold, and those that follow don't extend it.
fn Worker.end_hold_if_due(edit self, hold: Duration, now: Now) {
  claim if succeeds and (old @journal.ledger).is_holding() {
    until = old @hold_until else (now.uptime + hold)
    if now.uptime < until and not @has_input_ended {
      @journal.ledger.is_holding() and @hold_until == until
    } else {
      not @journal.ledger.is_holding() and @hold_until is none
    }
  }

  if not @journal.ledger.is_holding() { return }
  until = @hold_until else (now.uptime + hold)
  @hold_until = until
  if now.uptime < until and not @has_input_ended { return }

  @journal.record(:merged)
  @dispatcher.make_charts(@journal.ledger)
  @hold_until = none
}

fn Worker.choose_orders(edit self, setup: Setup, now: Now) -> List<Order> {
  // No order is made for more than its warehouse's limit.
  claim before Journal.record(_, event) {
    event is :ordered(order)
      and order.quantity <= (setup.plan.order_limits.get(order.warehouse) else order.quantity)
  }

  var orders = List<Order>()
  for name in @lineup.next(now.uptime, it => @dispatcher.pause_end(it)) {
    if @dispatcher.start_repeat(name, now) is some(order) {
      orders.push(order)
    } else if @dispatcher.start_order(name, @journal.ledger, setup.plan, now) is some(order) {
      @journal.record(:ordered(order))
      orders.push(order)
    }
  }

  orders
}

// Returns the next lines to print. When there will never be any more, the worker is done.
fn Worker.gather_notices(edit self, plan: Plan, now: Now) -> Text? {
  if @printing is not none or now.uptime < @next_notices { return none }
  @next_notices = now.uptime + notice_interval

  bulletin = notices.news(@journal.ledger, @repeats, plan, now.calendar)
  @repeats.clear()
  text = replace(edit @refusals, "") + bulletin.text
  if text.is_empty() {
    @is_done = @has_input_ended
      and @journal.ledger.unanswered.is_empty()
      and notices.are_all_final(@journal.ledger)
    return none
  }

  @printing = bulletin
  text
}
