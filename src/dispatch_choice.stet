// Finds the orders that a free warehouse could be offered, and which of them goes first.
part of dispatch

// All that one warehouse's next order is chosen from.
data Choice {
  warehouse: read Warehouse,
  warehouses: read Map<Text, Warehouse>,  // including this one
  ledger: read Ledger,
  plan: read Plan,
  now: Now,
  scope: Scope,
}

fn Dispatcher.choice(
  self,
  name: Str,
  ledger: Ledger,
  plan: Plan,
  now: Now,
  scope: Scope,
) -> Choice {
  // The claims about orders are stated in terms of this, so it mustn't change what it's given.
  claim identical(result.warehouse, @warehouses[name]) and identical(result.warehouses, @warehouses)
  claim identical(result.ledger, ledger) and identical(result.plan, plan)
  claim result.now == now and result.scope == scope

  Choice { warehouse: @warehouses[name], warehouses: @warehouses, ledger, plan, now, scope }
}

// What delays an order.
type Delay =
  | clear
  | behind_order  // a more urgent one is awaiting its first response
  | kept_back     // the item is wanted for a need that's about to be cut off
  | given_up      // the same, but the wait has been too long, so the order can go

// The first order for one item and period that a warehouse could deliver.
data Offer { subject: Subject, shortfall: Shortfall, delay: Delay, last_since: Duration? }

fn Offer.can_go(self) -> Bool { @delay is :clear | :given_up }

// Across all items and periods, the most urgent goes first, and then the oldest, unless its item
// goes last.
fn first_of(offers: [Offer]) -> Offer? {
  claim if result is some(chosen) { chosen.can_go() and offers.has(chosen) }
  claim every offer in offers {
    if offer.can_go() {
      result is some(chosen)
        and not goes_behind(chosen.last_since, offer.last_since)
        and (chosen.shortfall.rank.is_no_later_than(offer.shortfall.rank)
          or goes_behind(offer.last_since, chosen.last_since))
    }
  }

  offers.filter(offer => offer.can_go()).min_by(offer => {
    (offer.last_since is not none, offer.last_since else 0s, offer.shortfall.rank.key())
  })
}

fn Choice.offers(self) -> List<Offer> {
  proved require @warehouse.has_charted(@ledger)
  claim @are_all_offers(result)
  claim @is_best(first_of(result))

  contested = @contested_items()
  offers = @ledger.backlogs.filter_map((subject, backlog) => @offer(subject, backlog, contested))
  proof first_offer_is_best(self, offers)
  offers
}

fn Choice.offer(self, subject: Subject, backlog: Backlog, contested: Set<Text>) -> Offer? {
  proved require @warehouse.has_charted(@ledger)
  proved require @ledger.backlogs.get(subject) is some(it) and identical(it, backlog)
  proved require if @is_contested(subject.item) { contested.has(subject.item) }
  claim every rank: Rank {
    if @could_take(subject, rank) {
      result is some(offer)
        and offer.can_go()
        and offer.subject == subject
        and offer.shortfall.rank.is_no_later_than(rank)
    }
  }

  claim if result is some(offer) { @is_due(offer) }

  if not @plan.is_open(subject.period, @now.calendar) { return none }
  if @warehouse.shortages.is_short(subject.item, @now) { return none }
  shortfall = try backlog.next(@access(subject.item), @warehouse.chart(subject))
  delay = @delay_for(subject, shortfall, contested)
  last_since = @warehouse.shortages.last_since(subject.item, @scope)
  Offer { subject, shortfall, delay, last_since }
}

fn Choice.access(self, item: Str, outlook: Outlook = :present) -> Access {
  claim every place: Text {
    is_closed = @warehouse.has_turned_down(item, place, @now)
    was_declined = @warehouse.declined_until(item, place) is not none
    result.is_closed(place) == is_closed
      and result.allows(place) == not (is_closed or (@scope is :untried and was_declined))
      and result.is_cut_off(place)
        == if outlook is :present {
          @warehouse.has_422_standing(item, place, @now) and @is_cut_off(item, place)
        } else {
          was_declined
            and every _, other in @warehouses { other.rules_out(item, place, outlook, @now) }
        }
  }

  claim result.is_looking_ahead == (outlook is not :present) and result.uptime == @now.uptime
  claim identical(result.declines, @warehouse.refusals.declines.get(item) else no_declines)

  var stocked = List<Stockist>()
  for _, other in @warehouses {
    invariant every place: Text {
      (every it in stocked { it.rules_out(place, @now.uptime) }) == every name, it in @warehouses {
        _rest.has(name) or it.rules_out(item, place, outlook, @now)
      }
    }

    if other.shortages.is_short(item, @now) { continue }
    stocked.push(Stockist {
      declines: other.refusals.declines_of(item),
      rejected: other.refusals.rejections_of(item, @now),
      is_waited_for: other.is_waited_for(outlook, @now),
    })
  }

  Access {
    uptime: @now.uptime,
    declines: @warehouse.refusals.declines_of(item),
    rejected: @warehouse.refusals.rejections_of(item, @now),
    scope: @scope,
    is_looking_ahead: outlook is not :present,
    stocked,
  }
}

fn Choice.delay_for(self, subject: Subject, shortfall: Shortfall, contested: Set<Text>) -> Delay {
  spec kept_for = @kept_for(subject.item)

  proved require @warehouse.has_charted(@ledger) and @ledger.backlogs.has(subject)
  proved require if @is_contested(subject.item) { contested.has(subject.item) }
  claim (result is :clear | :given_up)
    == not (@is_behind_order(subject.item, shortfall)
      or @is_wanted_above(subject.item, shortfall.rank.urgency, kept_for)
      or @ledger.backlogs[subject].would_crowd_out(shortfall.place, kept_for))

  if @is_behind_order(subject.item, shortfall) { return :behind_order }
  if not contested.has(subject.item) {
    proof nothing_is_kept_back(self, subject.item, kept_for)
    return :clear
  }

  outlook = @warehouse.keeping.outlook(subject.item, @now)
  if @keeps_back(subject, shortfall, @access(subject.item, outlook)) { return :kept_back }
  if outlook is :ahead { return :clear }
  if @keeps_back(subject, shortfall, @access(subject.item, :ahead)) { :given_up } else { :clear }
}

// A more urgent order for the same item may come back unfilled in a moment, and should then find
// the other warehouses' stock still there. An order in doubt may take hours, so it delays nobody.
// Nor does one that both warehouses have declined before delay a turn for the untried places,
// since there may always be such an order out.
fn Choice.is_behind_order(self, item: Str, shortfall: Shortfall) -> Bool {
  @warehouses.any((_, other) => {
    other.open is some(open)
      and not open.is_in_doubt
      and open.order.subject.item == item
      and open.order.urgency.level > shortfall.rank.urgency.level
      and not (@scope is :untried
        and @warehouse.has_declined(open.order)
        and other.has_declined(open.order))
  })
}

// Whether a warehouse's stock is wanted for a more urgent need, which it has declined and could
// supply by way of another place. That need may be in the queue, or out with another warehouse.
fn Choice.keeps_back(self, subject: Subject, shortfall: Shortfall, ahead: Access) -> Bool {
  spec is_wanted = @is_wanted_above(subject.item, shortfall.rank.urgency, ahead)

  proved require @warehouse.has_charted(@ledger)
    and @ledger.backlogs.has(subject)
    and ahead.is_looking_ahead
  proved require identical(
    ahead.declines,
    @warehouse.refusals.declines.get(subject.item) else no_declines,
  )
  claim result == (is_wanted or @ledger.backlogs[subject].would_crowd_out(shortfall.place, ahead))

  if ahead.rules_out_detours() {
    proof nothing_is_kept_back(self, subject.item, ahead)
    return false
  }

  urgency = shortfall.rank.urgency
  is_outranked = @plan.period_ends.any((period, end) => {
    rival = Subject { item: subject.item, period }
    @now.calendar < end
      and @ledger.backlogs.get(rival) is some(backlog)
      and (backlog.has_waiting_above(urgency, ahead, @warehouse.chart(rival))
        or @warehouses.any((_, other) => {
          other.open is some(open)
            and not open.is_in_doubt
            and open.order.subject == rival
            and open.order.urgency.level > urgency.level
            and backlog.reaches(open.order.place, ahead)
        }))
  })

  is_outranked
    or @ledger.backlogs[subject].crowds_out(shortfall.place, ahead, @warehouse.chart(subject))
}
