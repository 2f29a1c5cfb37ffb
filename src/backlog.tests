fn backlog_of(reports: [(Str, Int, Urgency)]) -> Backlog {
  var backlog = Backlog.new()
  for arrival, (place, quantity, urgency) in reports {
    backlog.report(place, quantity, Rank { urgency, arrival })
  }

  backlog
}

// Orders all that can be ordered, and leaves the orders unanswered.
fn Backlog.order_all(edit self) -> Text {
  var orders = List<Text>()
  while @next(Set()) is some(next) {
    expect @order(next.place, next.quantity)
    orders.push("{next.place} {next.quantity} {next.rank.urgency.name}")
  }

  orders.join(", ")
}

fn orders_for(reports: [(Str, Int, Urgency)]) -> Text {
  var backlog = backlog_of(reports)
  backlog.order_all()
}

test "overlapping reports make one order for each place" {
  expect orders_for([("d/a", 40, :routine), ("d/a", 50, :routine), ("d", 120, :routine)])
    == "d/a 50 routine, d 70 routine"
}

test "the most urgent goes first, and then the oldest" {
  expect orders_for([("d/a", 1, :routine), ("d/c", 2, :urgent), ("d/b", 3, :urgent)])
    == "d/c 2 urgent, d/b 3 urgent, d/a 1 routine"
}

test "a small critical report doesn't make a large routine one critical" {
  expect orders_for([("d/a", 900, :routine), ("d/a", 10, :critical), ("d/b", 5, :urgent)])
    == "d/a 10 critical, d/b 5 urgent, d/a 890 routine"
}

test "a district's urgency passes to its villages, up to the amount that it reported" {
  expect orders_for([("d/a", 60, :routine), ("e", 5, :urgent), ("d", 50, :critical)])
    == "d/a 50 critical, e 5 urgent, d/a 10 routine"
}

test "what isn't accepted returns to the queue, ahead of later requests" {
  var backlog = backlog_of([("d/a", 50, :urgent), ("d/b", 20, :urgent)])
  expect backlog.order("d/a", 50)
  backlog.settle("d/a", 50, 15)
  expect backlog.cover("d/a").accepted == 15 and backlog.cover("d").accepted == 15
  expect backlog.order_all() == "d/a 35 urgent, d/b 20 urgent"
}

test "a district's unanswered order holds back its villages until it's refused" {
  var backlog = backlog_of([("d", 100, :routine)])
  expect backlog.order_all() == "d 100 routine"
  backlog.report("d/a", 30, Rank { urgency: :critical, arrival: 1 })
  expect backlog.order_all() == "" and not backlog.order("d/a", 1)

  backlog.settle("d", 100, 0)
  expect backlog.order_all() == "d/a 30 critical, d 70 routine"
}

test "an excluded place is passed over" {
  backlog = backlog_of([("d/a", 50, :critical), ("d/b", 20, :routine)])
  expect backlog.next(Set.of(["d/a"]))?.place == "d/b"
}
