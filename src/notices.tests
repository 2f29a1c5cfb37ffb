import ./samples { blankets, ledger_after, line, ordered, received, sample_plan, start }

// Returns the news, and records that it was heard.
fn tell(edit ledger: Ledger, after: Duration = 0s, repeats: Set<Size> = Set()) -> Text {
  bulletin = news(ledger, repeats, sample_plan(), start + after)
  for (arrival, progress) in bulletin.told { ledger.apply(:told(arrival, progress)) }
  bulletin.text
}

fn expected(team: Str, status: Str, requested: Int, accepted: Int, from_above: Int = 0) -> Text {
  share = "\"requested\":{requested},\"accepted\":{accepted},\"from_above\":{from_above}"
  "\{\"team\":\"{team}\",\"id\":\"1\",\"status\":\"{status}\",\"items\":\{\"blanket\":\{{share}\}\}\}\n"
}

test "each team hears of each change to its own request, once" {
  var ledger = ledger_after([
    received(line("red", "delta", blankets(10))),
    received(line("blue", "delta", blankets(30))),
  ])
  expect tell(edit ledger) == expected("red", "waiting", 10, 0) + expected("blue", "waiting", 30, 0)

  ledger.apply(:merged)
  ledger.apply(ordered("a", 30))
  expect tell(edit ledger) == ""

  ledger.apply(:answered("a", 12))
  expect tell(edit ledger)
    == expected("red", "covered", 10, 10) + expected("blue", "partial", 30, 12)
  expect tell(edit ledger) == "" and not are_all_final(ledger)
  expect tell(edit ledger, repeats: Set.of([0])) == expected("red", "covered", 10, 10)
}

test "a village hears that its goods are in the district's shipment" {
  var ledger = ledger_after([
    received(line("red", "delta", blankets(30))),
    :merged,
    ordered("a", 30),
    :answered("a", 30),
  ])
  _ = tell(edit ledger)
  ledger.apply(received(line("blue", "delta/brook", blankets(50))))
  ledger.apply(:merged)
  expect tell(edit ledger) == expected("blue", "partial", 50, 30, from_above: 30)
}

test "a request expires with its period, and a late answer is still passed on" {
  var ledger =
    ledger_after([received(line("red", "delta", blankets(30))), :merged, ordered("a", 30)])
  expect tell(edit ledger, 1h) == expected("red", "expired", 30, 0) and are_all_final(ledger)
  ledger.apply(:answered("a", 5))
  expect tell(edit ledger, 2h) == expected("red", "expired", 30, 5)
}

test "a request isn't covered until all of its items are" {
  ledger = ledger_after([
    received(line("red", "delta", `"kits":{"family":1}`)),
    :merged,
    ordered("a", 2),
    :answered("a", 2),
  ])
  expect notice_for(ledger, 0, sample_plan(), start).status == :partial
}

expect refusal_line(Refusal { team: "red", id: none, reason: "id is needed" }, 3)
  == `{"team":"red","status":"refused","line":3,"reason":"id is needed"}` + "\n"

test "a team hears when a smaller item is accepted after a larger one" {
  var ledger = ledger_after([
    received(line("red", "delta", `"items":{"blanket":30,"water":5}`)),
    :merged,
    ordered("a", 30),
    :answered("a", 20),
  ])
  _ = tell(edit ledger)
  ledger.apply(ordered("b", 5, "water"))
  ledger.apply(:answered("b", 2))
  expect tell(edit ledger).contains(`"water":{"requested":5,"accepted":2,`)
}

expect share_of(25, Cover { accepted: 50, from_above: 30 }).from_above == 5
