fn plan_with(path: Str, kit: Quantities = Map.of_pairs([("soap", 1)])) -> Plan {
  Plan.new([path], ["soap"], Map.of_pairs([("wash", kit)]), Map.of_pairs([("w1", Moment.epoch())]))
}

expect plan_with("p/d/a").places.keys() == ["p", "p/d", "p/d/a"]
expect plan_with(each("", "/a", "a/", "a//b", "a/ b")) fails InvalidPlan { .. }
expect plan_with("a", Map()) fails InvalidPlan { reason: "the kit 'wash' is empty" }
expect plan_with("a", Map.of_pairs([("sope", 1)])) fails InvalidPlan { .. }

test "a period is open until its end" {
  plan = plan_with("a")
  expect plan.is_open("w1", Moment.epoch() - 1ms)
  expect not plan.is_open("w1", Moment.epoch()) and not plan.is_open("w0", Moment.epoch() - 1ms)
}
