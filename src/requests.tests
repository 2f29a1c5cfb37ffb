import ./samples { blankets, line, request_in, sample_plan, start, withdrawal }

fn outcome(text: Str) -> Text {
  report = check(request_in(text), sample_plan(), start) catch refusal {
    return "{refusal.team else "nobody"}: {refusal.reason}"
  }

  report.items.map((item, quantity) => "{quantity} {item}").join(", ")
}

fn asking(supplies: Str) -> Text { outcome(line("red", "delta", supplies)) }

test "kits become items, which are added to the request's loose items" {
  expect asking(`"kits":{"family":10},"items":{"blanket":5}`) == "25 blanket, 200 water"
  expect asking(`"kits":{"family":0},"items":{"blanket":5,"water":0}`) == "5 blanket"
}

test "a name that isn't in the plan is refused" {
  expect asking(`"items":{"tent":1}`) == "red: unknown item 'tent'"
  expect asking(`"kits":{"blanket":1}`) == "red: unknown kit 'blanket'"
  expect outcome(line("red", "ashford", blankets(1))) == "red: unknown place 'ashford'"
  expect outcome(line("red", "delta", blankets(1), period: "w9")) == "red: unknown period 'w9'"
}

test "a request that's empty, late or huge is refused" {
  expect asking(blankets(0)) == "red: it asks for nothing"
  expect outcome(line("red", "delta", blankets(1), period: "w0"))
    == "red: the period 'w0' has ended"
  expect asking(blankets(1_000_000_000_000)) == "1000000000000 blanket"
  expect asking(`"kits":{"family":1000000000000}`)
    == "red: it asks for more than 1000000000000 of 'blanket'"
}

test "a malformed request is refused, to its team if that can be read" {
  expect asking(blankets(-1)) == "red: items.blanket must be 0 to 1000000000000"
  expect asking(`"kit":{"family":1}`) == "red: kit isn't allowed here. Did you mean kits?"
  expect asking(`"items":{"water":1,"water":2}`) == "red: items.water appears twice"
  expect outcome(`{"team":"red","id":7}`).starts_with("red: id ")
  expect outcome(line(" ", "delta", blankets(1))) == " : team can't be blank"
  expect outcome(each("blankets!", "[]", `{"team":7}`)).starts_with("nobody: ")
}

test "a withdrawal has a team, an id and nothing else" {
  expect parse(withdrawal("red")) is :withdrawal(Withdrawal { team: "red", id: "1", .. })
  (right, wrong, reason) = each(
    ("true", "false", "withdraw must be true"),
    ("true", `true,"place":"delta"`, "the name at column 40 isn't allowed here"),
    (`"id":"1",`, "", "id is"),
  )
  _ = parse(withdrawal("red").replace(right, wrong)) catch refusal {
    expect refusal.team == "red" and refusal.reason.starts_with(reason)
    return
  }

  panic("it should have been refused")
}

test "a damaged request never crashes the reader" (position: u16, byte: u8) {
  var bytes = copy line("red", "delta", `"kits":{"family":10}`).bytes
  bytes[Int(position) % bytes.size] = byte
  _ = check(request_in(bytes), sample_plan(), start) catch refusal {
    expect not refusal.reason.is_empty()
    return
  }
}

// Mostly small, so that requests are taken, but with some that are at the limit or would overflow.
fn count_of(choice: u8) -> Quantity {
  counts: List<Quantity> = [0, 0, 1, 2, 7, 30, 1000, 500_000_000_000, plan.max_quantity]
  counts[Int(choice) % counts.size]
}

fn quantities_of(names: [Text; 2], choices: [u8; 2]) -> Quantities {
  Map.of_pairs([(names[0], count_of(choices[0])), (names[1], count_of(choices[1]))])
}

test "a request comes to its loose items plus its kits, and is taken unless that's none or too many" (
  loose: [u8; 2],
  kit_counts: [u8; 2],
  small: [u8; 2],
  large: [u8; 2],
) {
  names: [Text; 2] = ["blanket", "water"]
  contents: Map<Text, Quantities> =
    Map.of_pairs([("small", quantities_of(names, small)), ("large", quantities_of(names, large))])
  operation = Plan.new(["delta"], names, contents, Map.of_pairs([("w1", start + 1h)])) catch _ {
    expect contents.any((_, kit) => kit.values() == [0, 0])
    return
  }

  (items, kits) = (quantities_of(names, loose), quantities_of(["small", "large"], kit_counts))
  request = Request {
    team: "red",
    id: "1",
    place: "delta",
    period: "w1",
    urgency: :urgent,
    items,
    kits,
  }

  totals = names.map(name => {
    i128(contents["small"][name]) * kits["small"]
      + i128(contents["large"][name]) * kits["large"]
      + items[name]
  })

  if totals.all(total => total == 0) or totals.any(total => total > 1_000_000_000_000) {
    expect check(request_in(json.encode(request)), operation, start) fails Refusal { .. }
  } else {
    report = check(request_in(json.encode(request)), operation, start)
    expect names.map(name => i128(report.items.get(name) else 0)) == totals
    expect report.items.size == totals.count(total => total > 0)
  }
}
