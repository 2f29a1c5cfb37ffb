// Where one warehouse may be asked to deliver one item, at one moment.

// For each place that a warehouse has declined in this run, when its last 422 stops standing.
pub type Declines = Map<Text, Duration>

pub const no_declines = Declines()
pub const no_places = Set<Text>()

// The places that an order may name. After a repeated 422, the untried ones get a turn.
pub type Scope =
  | anywhere
  | untried  // those that the warehouse has never declined for the item

// A warehouse that isn't being left alone as short of the item.
pub data Stockist {
  declines: read Declines,
  rejected: read Set<Text>,
  is_waited_for: Bool,  // whether to suppose that it will decline any place that it's asked about
}

pub data Access {
  uptime: Duration,
  declines: read Declines,
  rejected: read Set<Text>,  // the places for which a 400 or a 413 stands
  scope: Scope,
  // Whether this is about what the warehouse should keep the item for, and not what it can be asked
  // now. That's only places that it has declined, supposing that the others will too.
  is_looking_ahead: Bool = false,
  stocked: List<Stockist> = [],
}

fn stands(declines: Declines, place: Str, uptime: Duration) -> Bool {
  declines.get(place) is some(until) and uptime < until
}

// Whether it has declined the place, or is supposed to be about to.
pub fn Stockist.rules_out(self, place: Str, uptime: Duration) -> Bool {
  stands(@declines, place, uptime) or (@is_waited_for and not @rejected.has(place))
}

// Whether a 422, a 400 or a 413 stands for this place.
pub fn Access.is_closed(self, place: Str) -> Bool {
  stands(@declines, place, @uptime) or @rejected.has(place)
}

// Whether this warehouse has declined the place, and no other could be asked to deliver there.
pub fn Access.is_cut_off(self, place: Str) -> Bool {
  has_declined = if @is_looking_ahead {
    @declines.has(place)
  } else {
    stands(@declines, place, @uptime)
  }

  has_declined and @stocked.all(it => it.rules_out(place, @uptime))
}

// A detour is only for a place that's cut off. None is while a warehouse that isn't waited for has
// declined nothing, since that one could be asked to deliver anywhere.
pub fn Access.rules_out_detours(self) -> Bool {
  @stocked.any(it => not it.is_waited_for and it.declines.is_empty())
}

// Whether an order may name this place.
pub fn Access.allows(self, place: Str) -> Bool {
  not @is_closed(place) and not (@scope is :untried and @declines.has(place))
}

pub spec fn Access.is_unlimited(self) -> Bool {
  not @is_looking_ahead and every place: Text { @allows(place) }
}
