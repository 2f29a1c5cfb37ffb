// Decides the order in which free warehouses are tried. It's the plan's, except that one whose
// pause has just ended goes first. Waits that begin together end together, so a warehouse could
// otherwise always find the need that it can supply out with one that can't.

pub type Lineup {
  names: List<Text>,    // in the plan's order
  waiting: List<Text>,  // the same, from the one that has waited longest to go first
  last_time: Duration = 0s,
}

pub fn Lineup.new(names: [Text]) -> Lineup { Lineup { names, waiting: names } }

pub fn Lineup.next(edit self, uptime: Duration, pause_end: fn(Str) -> Duration) -> List<Text> {
  // No warehouse is left out.
  claim every name in @names { result.has(name) }

  since = replace(edit @last_time, uptime)
  at = @waiting.find_where(name => since < pause_end(name) <= uptime) else return @names
  first = @waiting.remove(at)
  @waiting.push(first)
  [first] + @names.filter(name => name != first)
}
