// The terms that the dispatcher's claims are stated in. None of this is built into the program.
part of dispatch

// ## One warehouse

// Whether one item goes behind another, whatever their urgency. Of two that go last, the one that
// has waited longer goes first.
spec fn goes_behind(last_since: Duration?, other: Duration?) -> Bool {
  last_since is some(time) and (if other is some(earlier) { earlier < time })
}

spec fn Warehouse.puts_behind(self, item: Str, other: Str, scope: Scope) -> Bool {
  goes_behind(@shortages.last_since(item, scope), @shortages.last_since(other, scope))
}

// When the last 422 for this item and place stops standing, if there has been one.
spec fn Warehouse.declined_until(self, item: Str, place: Str) -> Duration? {
  if @refusals.declines.get(item) is some(places) { places.get(place) } else { none }
}

spec fn Warehouse.has_422_standing(self, item: Str, place: Str, now: Now) -> Bool {
  @declined_until(item, place) is some(until) and now.uptime < until
}

spec fn Warehouse.has_400_standing(self, item: Str, place: Str, now: Now) -> Bool {
  now.uptime < @refusals.rejected_until
    and @refusals.rejected.get(item) is some(places)
    and places.has(place)
}

// Whether a 422, a 400 or a 413 stands.
spec fn Warehouse.has_turned_down(self, item: Str, place: Str, now: Now) -> Bool {
  @has_422_standing(item, place, now) or @has_400_standing(item, place, now)
}

// Whether it has a 422 standing or is short of the item, or else its answer is worth waiting for.
spec fn Warehouse.rules_out(self, item: Str, place: Str, outlook: Outlook, now: Now) -> Bool {
  @has_422_standing(item, place, now)
    or (@shortages.short_until.get(item) is some(until) and now.uptime < until)
    or not (outlook is :present
      or now.uptime < @rests_until
      or (@open is some(open) and open.is_in_doubt)
      or @has_400_standing(item, place, now)
      or (outlook is :ahead_impatiently and @last_reply is :repeated_422 | :accepted_none))
}

// ## Choosing an order

// Whether an order, if there's one, is the turn for the untried places that follows a repeated 422.
spec fn Warehouse.scope_of(self, order: Order?) -> Scope {
  is_untried = order is some(it) and not @has_declined(it)
  if @last_reply is :repeated_422 and is_untried { :untried } else { :anywhere }
}

// Whether every warehouse has a 422 standing for this place and item, or is short of the item.
spec fn Choice.is_cut_off(self, item: Str, place: Str) -> Bool {
  every _, warehouse in @warehouses {
    warehouse.has_422_standing(item, place, @now)
      or (warehouse.shortages.short_until.get(item) is some(until) and @now.uptime < until)
  }
}

// Whether `ahead` reaches a need for this item that's more urgent than this. It may be for any open
// period, and be in the queue or in an order that's awaiting its first response.
spec fn Choice.is_wanted_above(self, item: Str, urgency: Urgency, ahead: Access) -> Bool {
  any subject, backlog in @ledger.backlogs {
    subject.item == item
      and @plan.is_open(subject.period, @now.calendar)
      and (backlog.is_waiting_above(urgency, ahead) or any _, other in @warehouses {
        other.open is some(open)
          and not open.is_in_doubt
          and open.order.subject == subject
          and open.order.urgency.level > urgency.level
          and backlog.reaches(open.order.place, ahead)
      })
  }
}

// The places that the warehouse has declined, and should keep the item for.
spec fn Choice.kept_for(self, item: Str) -> Access {
  @access(item, @warehouse.keeping.outlook(item, @now))
}

// Whether a report with this rank is waiting for goods that the warehouse may be asked for. Its
// period is open, the warehouse hasn't just run short of the item and isn't keeping it back, the
// goods have a route, and no more urgent order for the item is awaiting its first response, apart
// from those that a turn for the untried places doesn't wait for.
spec fn Choice.could_take(self, subject: Subject, rank: Rank) -> Bool {
  ahead = @kept_for(subject.item)
  access = @access(subject.item)
  @ledger.backlogs.get(subject) is some(backlog)
    and backlog.is_waiting(rank, access)
    and not @is_wanted_above(subject.item, rank.urgency, ahead)
    and not (backlog.next(access, @warehouse.chart(subject)) is some(first)
      and backlog.would_crowd_out(first.place, ahead))
    and @plan.period_ends.get(subject.period) is some(end)
    and @now.calendar < end
    and @now.uptime >= (@warehouse.shortages.short_until.get(subject.item) else @now.uptime)
    and every _, other in @warehouses {
      if other.open is some(open) and open.order.subject.item == subject.item {
        open.is_in_doubt
          or open.order.urgency.level <= rank.urgency.level
          or (@scope is :untried
            and @warehouse.has_declined(open.order)
            and other.has_declined(open.order))
      }
    }
}

// Whether an offer is for its queue's first shortfall, and only goes if nothing is kept back.
spec fn Choice.is_due(self, offer: Offer) -> Bool {
  Offer { subject, shortfall, last_since, .. } = offer
  access = @access(subject.item)
  ahead = @kept_for(subject.item)
  @plan.is_open(subject.period, @now.calendar)
    and last_since == @warehouse.shortages.last_since(subject.item, @scope)
    and shortfall.quantity > 0
    and @ledger.backlogs.get(subject) is some(backlog)
    and backlog.is_route(shortfall.place, shortfall.destination, access)
    and backlog.has_room_for(shortfall.place, shortfall.quantity)
    and backlog.is_toward_demand(shortfall.place, shortfall.quantity, shortfall.rank)
    and backlog.next(access, @warehouse.chart(subject)) == shortfall
    and not (offer.can_go() and @is_wanted_above(subject.item, shortfall.rank.urgency, ahead))
}

// Whether these offers are all due, and one that can go is no later than each need it could take.
spec fn Choice.are_all_offers(self, offers: [Offer]) -> Bool {
  (every offer in offers { @is_due(offer) }) and every subject, _ in @ledger.backlogs {
    every rank: Rank {
      if @could_take(subject, rank) {
        any offer in offers {
          offer.can_go()
            and offer.subject == subject
            and offer.shortfall.rank.is_no_later_than(rank)
        }
      }
    }
  }
}

// Whether an offer rightly goes ahead of a need with this subject and rank.
spec fn Choice.goes_first(self, offer: Offer, subject: Subject, rank: Rank) -> Bool {
  not @warehouse.puts_behind(offer.subject.item, subject.item, @scope)
    and (offer.shortfall.rank.is_no_later_than(rank)
      or @warehouse.puts_behind(subject.item, offer.subject.item, @scope))
}

// Whether this offer is due and goes ahead of every need that the warehouse could take, or else
// there's no offer and no such need.
spec fn Choice.is_best(self, first: Offer?) -> Bool {
  (if first is some(offer) { offer.can_go() and @is_due(offer) })
    and every subject, _ in @ledger.backlogs {
      every rank: Rank {
        if @could_take(subject, rank) { first is some(offer) and @goes_first(offer, subject, rank) }
      }
    }
}

// ## What a change keeps

// Whether every order that was in doubt still is, except perhaps at one warehouse.
spec fn keeps_doubts(before: Dispatcher, after: Dispatcher, apart_from: Str?) -> Bool {
  every name, warehouse in before.warehouses {
    if warehouse.open is some(open) and open.is_in_doubt and apart_from != name {
      after.warehouses.get(name) is some(later)
        and later.open is some(still)
        and still.order == open.order
        and still.is_in_doubt
    }
  }
}

// Whether every 422 is remembered, no turn after a repeated one is over, and every item that's
// lacked has just as long to wait.
spec fn keeps_turns(before: Dispatcher, after: Dispatcher) -> Bool {
  every name, warehouse in before.warehouses {
    after.warehouses.get(name) is some(later)
      and later.refusals.declines == warehouse.refusals.declines
      and later.last_reply == warehouse.last_reply
      and later.shortages.lacks == warehouse.shortages.lacks
  }
}
