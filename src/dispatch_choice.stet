// Finds the orders that a free warehouse could be offered, and which of them goes first.
part of dispatch

// What delays an order.
type Delay =
  | clear
  | behind_order  // a more urgent one is awaiting its first response
  | kept_back     // the item is wanted for a need that's about to be cut off
  | given_up      // the same, but the wait has been too long, so the order can go

// The first order for one item and period that a warehouse could deliver.
data Offer { subject: Subject, shortfall: Shortfall, delay: Delay, last_since: Duration? }

fn Offer.can_go(self) -> Bool { @delay is :clear | :given_up }

fn Dispatcher.access(
  self,
  warehouse: Warehouse,
  item: Str,
  now: Now,
  is_untried_only: Bool,
  outlook: Outlook = :present,
) -> Access {
  claim every place: Text {
    is_closed = warehouse.has_turned_down(item, place, now)
    result.is_closed(place) == is_closed
      and result.allows(place)
        == not (is_closed
          or (is_untried_only and warehouse.declined_until(item, place) is not none))
      and result.is_cut_off(place)
        == if outlook is :present {
          warehouse.has_422_standing(item, place, now) and @is_cut_off(item, place, now)
        } else {
          warehouse.declined_until(item, place) is not none
            and every _, other in @warehouses { other.rules_out(item, place, outlook, now) }
        }
  }

  claim result.is_looking_ahead == (outlook is not :present) and result.uptime == now.uptime
  claim identical(result.declines, warehouse.refusals.declines_of(item))

  var stocked = List<Stockist>()
  for _, other in @warehouses {
    invariant every place: Text {
      (every it in stocked { it.rules_out(place, now.uptime) }) == every name, it in @warehouses {
        _rest.has(name) or it.rules_out(item, place, outlook, now)
      }
    }

    if other.shortages.is_short(item, now) { continue }
    stocked.push(Stockist {
      declines: other.refusals.declines_of(item),
      rejected: other.refusals.rejections_of(item, now),
      is_waited_for: other.is_waited_for(outlook, now),
    })
  }

  Access {
    uptime: now.uptime,
    declines: warehouse.refusals.declines_of(item),
    rejected: warehouse.refusals.rejections_of(item, now),
    is_untried_only,
    is_looking_ahead: outlook is not :present,
    stocked,
  }
}

// Across all items and periods, the most urgent goes first, and then the oldest, unless its item
// goes last.
fn first_of(offers: [Offer]) -> Offer? {
  claim if result is some(chosen) { chosen.can_go() and offers.has(chosen) }
  claim every offer in offers {
    if offer.can_go() {
      result is some(chosen)
        and not goes_behind(chosen.last_since, offer.last_since)
        and (chosen.shortfall.rank.is_no_later_than(offer.shortfall.rank)
          or goes_behind(offer.last_since, chosen.last_since))
    }
  }

  offers.filter(offer => offer.can_go()).min_by(offer => {
    (offer.last_since is not none, offer.last_since else 0s, offer.shortfall.rank.key())
  })
}

fn Dispatcher.offers(
  self,
  warehouse: Warehouse,
  ledger: Ledger,
  plan: Plan,
  now: Now,
  is_untried_only: Bool,
) -> List<Offer> {
  proved require warehouse.has_charted(ledger)
  claim every subject, _ in ledger.backlogs {
    every rank: Rank {
      if @could_take(warehouse, subject, rank, ledger, plan, now, is_untried_only) {
        any offer in result {
          offer.can_go()
            and offer.subject == subject
            and offer.shortfall.rank.is_no_later_than(rank)
        }
      }
    }
  }

  claim every offer in result {
    @is_due(offer, warehouse, ledger, plan, now, is_untried_only)
  }

  contested = @contested_items(warehouse, ledger, now)
  ledger.backlogs.filter_map((subject, backlog) => {
    @offer(warehouse, subject, backlog, contested, ledger, plan, now, is_untried_only)
  })
}

fn Dispatcher.offer(
  self,
  warehouse: Warehouse,
  subject: Subject,
  backlog: Backlog,
  contested: Set<Text>,
  ledger: Ledger,
  plan: Plan,
  now: Now,
  is_untried_only: Bool,
) -> Offer? {
  proved require warehouse.has_charted(ledger)
  proved require ledger.backlogs.get(subject) is some(it) and identical(it, backlog)
  proved require if @is_contested(warehouse, subject.item, ledger, now) {
    contested.has(subject.item)
  }

  claim every rank: Rank {
    if @could_take(warehouse, subject, rank, ledger, plan, now, is_untried_only) {
      result is some(offer)
        and offer.can_go()
        and offer.subject == subject
        and offer.shortfall.rank.is_no_later_than(rank)
    }
  }

  claim if result is some(offer) {
    @is_due(offer, warehouse, ledger, plan, now, is_untried_only)
  }

  if not plan.is_open(subject.period, now.calendar) { return none }
  if warehouse.shortages.is_short(subject.item, now) { return none }
  access = @access(warehouse, subject.item, now, is_untried_only)
  shortfall = try backlog.next(access, warehouse.chart(subject))
  delay = @delay_for(warehouse, subject, shortfall, contested, ledger, plan, now, is_untried_only)
  last_since = warehouse.shortages.last_since(subject.item, is_untried_only)
  Offer { subject, shortfall, delay, last_since }
}

fn Dispatcher.delay_for(
  self,
  warehouse: Warehouse,
  subject: Subject,
  shortfall: Shortfall,
  contested: Set<Text>,
  ledger: Ledger,
  plan: Plan,
  now: Now,
  is_untried_only: Bool,
) -> Delay {
  spec kept_for = @kept_for(warehouse, subject.item, now, is_untried_only)

  proved require warehouse.has_charted(ledger) and ledger.backlogs.has(subject)
  proved require if @is_contested(warehouse, subject.item, ledger, now) {
    contested.has(subject.item)
  }

  claim (result is :clear | :given_up)
    == not (@must_wait(warehouse, subject.item, shortfall, is_untried_only)
      or @is_wanted_above(subject.item, shortfall.rank.urgency, kept_for, ledger, plan, now)
      or ledger.backlogs[subject].would_crowd_out(shortfall.place, kept_for))

  if @must_wait(warehouse, subject.item, shortfall, is_untried_only) { return :behind_order }
  if not contested.has(subject.item) {
    proof nothing_is_kept_back(self, subject.item, kept_for, ledger, plan, now)
    return :clear
  }

  outlook = warehouse.keeping.outlook(subject.item, now)
  ahead = @access(warehouse, subject.item, now, is_untried_only, outlook)
  if @keeps_back(warehouse, subject, shortfall, ahead, ledger, plan, now) { return :kept_back }
  if outlook is :ahead { return :clear }

  patient = @access(warehouse, subject.item, now, is_untried_only, :ahead)
  if @keeps_back(warehouse, subject, shortfall, patient, ledger, plan, now) {
    :given_up
  } else {
    :clear
  }
}

// A more urgent order for the same item may come back unfilled in a moment, and should then find
// the other warehouses' stock still there. An order in doubt may take hours, so it delays nobody.
// Nor does one that both warehouses have declined before delay a turn for the untried places,
// since there may always be such an order out.
fn Dispatcher.must_wait(
  self,
  warehouse: Warehouse,
  item: Str,
  shortfall: Shortfall,
  is_untried_only: Bool,
) -> Bool {
  @warehouses.any((_, other) => {
    other.open is some(open)
      and not open.is_in_doubt
      and open.order.subject.item == item
      and open.order.urgency.level > shortfall.rank.urgency.level
      and not (is_untried_only
        and warehouse.has_declined(open.order)
        and other.has_declined(open.order))
  })
}

// Whether a warehouse's stock is wanted for a more urgent need, which it has declined and could
// supply by way of another place. That need may be in the queue, or out with another warehouse.
fn Dispatcher.keeps_back(
  self,
  warehouse: Warehouse,
  subject: Subject,
  shortfall: Shortfall,
  ahead: Access,
  ledger: Ledger,
  plan: Plan,
  now: Now,
) -> Bool {
  spec is_wanted = @is_wanted_above(subject.item, shortfall.rank.urgency, ahead, ledger, plan, now)

  proved require warehouse.has_charted(ledger)
    and ledger.backlogs.has(subject)
    and ahead.is_looking_ahead
  proved require identical(ahead.declines, warehouse.refusals.declines_of(subject.item))
  claim result == (is_wanted or ledger.backlogs[subject].would_crowd_out(shortfall.place, ahead))

  if ahead.rules_out_detours() {
    proof nothing_is_kept_back(self, subject.item, ahead, ledger, plan, now)
    return false
  }

  urgency = shortfall.rank.urgency
  is_outranked = plan.period_ends.any((period, end) => {
    rival = Subject { item: subject.item, period }
    now.calendar < end
      and ledger.backlogs.get(rival) is some(backlog)
      and (backlog.has_waiting_above(urgency, ahead, warehouse.chart(rival))
        or @warehouses.any((_, other) => {
          other.open is some(open)
            and not open.is_in_doubt
            and open.order.subject == rival
            and open.order.urgency.level > urgency.level
            and backlog.reaches(open.order.place, ahead)
        }))
  })

  is_outranked
    or ledger.backlogs[subject].crowds_out(shortfall.place, ahead, warehouse.chart(subject))
}
