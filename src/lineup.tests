const names: List<Text> = ["north", "south", "west"]

test "a warehouse only goes ahead of the plan's order just as its pause ends" {
  var lineup = Lineup.new(names)
  orders = [29s, 30s, 31s].map(uptime => {
    lineup.next(uptime, name => if name == "west" { 30s } else { 0s }).join(" ")
  })

  expect orders == ["north south west", "west north south", "north south west"]
}

test "warehouses whose pauses end together take turns to go first" {
  var lineup = Lineup.new(names)
  firsts = [30s, 60s, 90s, 120s].map(uptime => copy lineup.next(uptime, _ => uptime)[0])
  expect firsts == ["north", "south", "west", "north"]
}
