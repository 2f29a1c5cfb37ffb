import ./samples { anywhere, blankets, correction, ledger_after, line, ordered, received }

fn Ledger.uncovered(self) -> List<Text> {
  @backlogs.filter_map((subject, backlog) => {
    "{(try backlog.next(anywhere())).quantity} {subject.item} {subject.period}"
  })
}

test "reports count once they're merged, and each item and period is separate" {
  var ledger = ledger_after([
    received(line("red", "delta", blankets(15))),
    received(line("blue", "delta", `"kits":{"family":10}`)),
    received(line("green", "delta", blankets(7), period: "w2")),
  ])
  expect ledger.is_holding() and ledger.uncovered().is_empty()

  ledger.apply(:merged)
  expect not ledger.is_holding()
  expect ledger.uncovered() == ["20 blanket w1", "200 water w1", "7 blanket w2"]
}

test "an order counts as on the way until it's answered" {
  var ledger =
    ledger_after([received(line("red", "delta", blankets(15))), :merged, ordered("a", 15)])
  expect ledger.uncovered().is_empty()
  ledger.apply(:answered("a", 5))
  expect ledger.uncovered() == ["10 blanket w1"] and ledger.unanswered.is_empty()
}

test "an event that conflicts with the earlier ones changes nothing" {
  report = received(line("red", "delta", blankets(15)))
  var ledger = ledger_after([report, :merged, ordered("a", 10)])
  before = copy ledger
  expect ledger.apply(report) fails Conflict.repeated_report
  expect ledger.apply(
    each(ordered("b", 6), ordered("b", 0), ordered("a", 1))
  ) fails Conflict.unneeded_order
  :ordered(order) = ordered("b", 1) else panic("it's an order")
  expect ledger.apply(:ordered(Order { ..order, by_way_of: "hills" })) fails Conflict.wrong_place
  expect ledger.apply(:answered("b", 1)) fails Conflict.no_such_order
  expect ledger.apply(:answered("a", each(-1, 11))) fails Conflict.wrong_quantity
  expect ledger == before
}

test "a report can only be ended once, whether or not that has been merged" {
  request = line("red", "delta", blankets(15))
  var ledger = ledger_after([received(request), each(received(correction(request)), :withdrawn(0))])
  if each(false, true) { ledger.apply(:merged) }
  before = copy ledger
  expect ledger.apply(:withdrawn(0)) fails Conflict.ended_report
  expect ledger.apply(received(correction(request, "3"))) fails Conflict.ended_report
  expect ledger.apply(:withdrawn(2)) fails Conflict.no_such_report
  expect ledger.apply(received(correction(request, "3", "3"))) fails Conflict.no_such_report
  expect ledger == before
}

test "a correction takes over when it's merged, and may change the item and the period" {
  var ledger = ledger_after([
    received(line("red", "delta", `"kits":{"family":10}`)),
    :merged,
    received(correction(line("red", "delta", blankets(7), period: "w2"))),
  ])
  expect ledger.uncovered() == ["20 blanket w1", "200 water w1"]
  ledger.apply(:merged)
  expect ledger.uncovered() == ["7 blanket w2"]
}
