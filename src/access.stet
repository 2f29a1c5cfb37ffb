// Where one warehouse may be asked to deliver one item, at one moment.

// For each place that a warehouse has declined in this run, when its last 422 stops standing.
pub type Declines = Map<Text, Duration>

pub const no_declines = Declines()
pub const no_places = Set<Text>()

pub data Access {
  uptime: Duration,
  declines: read Declines,
  rejected: read Set<Text>,  // the places for which a 400 or a 413 stands
  is_untried_only: Bool,     // whether to leave out every place that it has ever declined
}

// Whether a 422, a 400 or a 413 stands for this place.
pub fn Access.is_closed(self, place: Str) -> Bool {
  (@declines.get(place) is some(until) and @uptime < until) or @rejected.has(place)
}

// Whether an order may name this place.
pub fn Access.allows(self, place: Str) -> Bool {
  not @is_closed(place) and not (@is_untried_only and @declines.has(place))
}

pub spec fn Access.is_unlimited(self) -> Bool { @declines.is_empty() and @rejected.is_empty() }
