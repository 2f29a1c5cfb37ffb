// The operation's places, items, kits and periods, which requests name, and its limits on orders.
import system

// This is far above any real need, and keeps the totals of millions of places within an Int.
pub const max_quantity = 1_000_000_000_000

pub type Quantity = Int where 0 <= it <= max_quantity

// A quantity for each item, or for each kit.
pub type Quantities = Map<Text, Quantity>

// The most that a warehouse can carry in one order, of any item to any place.
pub type OrderLimit = Int where 1 <= it <= max_quantity

pub type Plan {
  pub readonly places: Set<Text>,
  pub readonly items: Set<Text>,
  pub readonly kits: Map<Text, Quantities>,
  pub readonly period_ends: Map<Text, Moment>,
  pub readonly order_limits: Map<Text, OrderLimit>,  // for each warehouse that has one
}

pub data InvalidPlan { reason: Text }

pub InvalidPlan is Shown {
  fn text(self) -> LogLine { system.unquoted_line(@reason) }
}

// Each path, such as "delta/ashford", also declares the places around it.
pub fn Plan.new(
  paths: [Text],
  items: [Text],
  kits: Map<Text, Quantities>,
  period_ends: Map<Text, Moment>,
  order_limits: Map<Text, OrderLimit> = Map(),
) -> Plan {
  var places = Set<Text>()
  for path in paths {
    if path.split('/').any(name => name.is_empty() or name != name.trim()) {
      fail InvalidPlan {
        reason: "the place '{path}' has a part that's empty, or padded with spaces",
      }
    }

    for place in lineage(path) { places.add(place) }
  }

  for kit, contents in kits {
    if contents.values().sum() == 0 { fail InvalidPlan { reason: "the kit '{kit}' is empty" } }
    for item, _ in contents {
      if not items.has(item) {
        fail InvalidPlan { reason: "the kit '{kit}' has an unknown item, '{item}'" }
      }
    }
  }

  Plan { places, items: Set.of(items), kits, period_ends, order_limits }
}

// Whether a place is `outer` itself, or is somewhere inside it. "p/dd" isn't within "p/d".
pub spec fn is_within(place: [u8], outer: [u8]) -> Bool {
  opaque
  outer.is_prefix_of(place) and (place.size == outer.size or place[outer.size] == '/')
}

// Whether `parent` is the place directly around this one, or is none for a place at the top.
pub spec fn is_parent(parent: Str?, place: [u8]) -> Bool {
  every outer: Text {
    is_within(place, outer) == (place == outer or (parent is some(it) and is_within(it, outer)))
  }
}

// Returns the places that contain this one, from the top, and then the place itself.
pub fn lineage(path: Str) -> List<Str> {
  claim result.last() == path
  claim every at, place in result { is_parent(result.get(at - 1), place) }

  var places = List<Str>()
  for at, byte in path.bytes {
    invariant every i, place in places { is_parent(places.get(i - 1), place) }
    invariant if places.last() is some(last) { last.size < at and is_within(path, last) }

    if byte == '/' { places.push(path[..at]) }
  }

  places.push(path)
  places
}

// A period that has been taken out of the plan has ended.
pub fn Plan.is_open(self, period: Str, now: Moment) -> Bool {
  @period_ends.get(period) is some(end) and now < end
}

// How much of a quantity this warehouse may be asked for in one order.
pub fn Plan.load_for(self, warehouse: Str, quantity: Int) -> Int {
  if @order_limits.get(warehouse) is some(limit) { min(quantity, limit) } else { quantity }
}
