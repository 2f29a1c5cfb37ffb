const district = 0
const east = 1
const west = 2

fn two_villages() -> Tally {
  var tally = Tally {}
  _ = tally.add_place(none)
  for _ in 0..2 { _ = tally.add_place(district) }
  tally
}

test "what's on the way to a village counts toward its district, but not its neighbor" {
  var tally = two_villages()
  tally.report(district, 100)
  tally.report(east, 30)
  tally.report(west, 20)
  expect tally.order(east, 30)
  expect tally.uncovered(district) == 70 and tally.uncovered(west) == 20
  expect tally.own_gap(district) == 50
}

test "what's on the way to a district leaves less to order for its villages" {
  var tally = two_villages()
  tally.report(district, 100)
  expect tally.order(district, 100)
  tally.report(east, 80)
  tally.report(west, 70)
  expect tally.fit(east, 80) == 50 and tally.fit(east, 80, source: district) == 80
  expect not tally.order(east, 51) and tally.order(east, 50)

  tally.adjust(district, -100)
  expect tally.fit(west, 70) == 70
}

test "a village's surplus lessens its district's remainder, but not its neighbor's orders" {
  (reported, remainder) = each((1500, 200), (900, 0), (0, 0))
  var tally = two_villages()
  tally.report(district, reported)
  tally.report(east, 4000)
  tally.report(west, 300)
  expect tally.order(east, 1000)
  tally.restate(east, 400)
  expect tally.uncovered(east) == -600 and not tally.order(east, 1)
  expect tally.own_gap(district) == remainder and tally.fit(west, 5000) == 300
}

test "a district's surplus leaves less to order for its villages" {
  var tally = two_villages()
  tally.report(district, 100)
  expect tally.order(district, 100)
  tally.restate(district, 0)
  tally.report(east, 80)
  expect not tally.order(east, 1)
  tally.report(west, 70)
  expect tally.fit(west, 70) == 50
}
