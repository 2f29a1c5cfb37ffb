// Decides which warehouse to call with which order, and when. Each has one order at a time.
part dispatch_charts, dispatch_choice, dispatch_memory, dispatch_terms, proofs/dispatch

import ./access { Access, Declines, Scope, Stockist, no_declines, no_places }
import ./backlog {
  Backlog, Chart, Rank, Shortfall, Urgency, no_chart, nothing_waits_ahead, no_place_is_cut_off,
}
import ./ledger { Event, Ledger, Order, Subject }
import ./plan { Plan, is_within }

// Periods end by the calendar. Pauses go by `uptime`, so that setting the clock can't stretch them.
pub data Now { calendar: Moment, uptime: Duration }

// What came of one call to a warehouse.
pub type Outcome =
  | accepted(Int)               // from 0 to the quantity that was ordered
  | declined                    // it won't supply that item to that place
  | busy(pause: Duration)       // it's taking no calls just now, and asked for this pause
  | not_taken(pause: Duration)  // this call had no effect either, but the order may be why
  | rejected(pause: Duration)   // the same, but it's the order itself that's at fault
  | unknown                     // this call may have had an effect, or may yet have one

pub type Dispatcher {
  warehouses: Map<Text, Warehouse>,
  retry: Duration,
  id_prefix: Text,
  order_count: Int = 0,
}

// `id_prefix` has to be new in every run, so that no two orders share an id.
pub fn Dispatcher.new(names: [Text], retry: Duration, id_prefix: Str) -> Dispatcher {
  claim every ledger: Ledger { result.has_charted(ledger) }

  Dispatcher { warehouses: Map.of(names, name => (name, Warehouse {})), retry, id_prefix }
}

pub fn Dispatcher.pause_end(self, name: Str) -> Duration { @warehouses[name].rests_until }

// Takes over an order that an earlier run may have sent.
pub fn Dispatcher.resume(edit self, order: Order) {
  claim @warehouses[order.warehouse].open == Open { order, is_in_doubt: true, is_being_sent: false }
  claim keeps_doubts(old self, self, apart_from: order.warehouse)
  claim every ledger: Ledger {
    if (old self).has_charted(ledger) { @has_charted(ledger) }
  }

  @warehouses[order.warehouse].open = Open { order, is_in_doubt: true, is_being_sent: false }
}

// Returns the order in doubt that this warehouse should now be sent again.
pub fn Dispatcher.start_repeat(edit self, name: Str, now: Now) -> Order? {
  claim keeps_doubts(old self, self, apart_from: none)
  claim keeps_turns(old self, self)
  claim every ledger: Ledger {
    if (old self).has_charted(ledger) { @has_charted(ledger) }
  }

  // It's the very same order, and it stays in doubt.
  claim if result is some(order) {
    (old @warehouses)[name].open is some(before)
      and before.order == order
      and @warehouses[name].open == Open { ..before, is_being_sent: true }
  }

  edit warehouse = @warehouses[name]
  edit open = warehouse.open else return none
  if open.is_being_sent or now.uptime < warehouse.rests_until { return none }
  open.is_being_sent = true
  open.order
}

// Returns the new order that this warehouse should now be sent. It has to be recorded first.
pub fn Dispatcher.start_order(
  edit self,
  name: Str,
  ledger: Ledger,
  plan: Plan,
  now: Now,
) -> Order? {
  spec before = (old @warehouses)[name]
  spec is_free = before.open is none and now.uptime >= before.rests_until

  proved require @has_charted(ledger)
  claim @has_charted(ledger)
  claim keeps_doubts(old self, self, apart_from: none)
  claim keeps_turns(old self, self)

  // A free warehouse is offered a need that's at least as urgent as any that it could take. If it
  // has just declined a place again, that's among the places that it has never declined, unless it
  // could take none of those. It may only pass over an item that it lacks, and only for another.
  spec scope = before.scope_of(result)
  spec choice = (old self).choice(name, ledger, plan, now, scope)
  claim every subject, _ in ledger.backlogs {
    every rank: Rank {
      if is_free and choice.could_take(subject, rank) {
        result is some(order)
          and (order.urgency.level >= rank.urgency.level
            or before.puts_behind(subject.item, order.subject.item, scope))
      }
    }
  }

  // An item that goes last never keeps it from another that it could take.
  claim every subject, _ in ledger.backlogs {
    every rank: Rank {
      if result is some(order) and choice.could_take(subject, rank) {
        not before.puts_behind(order.subject.item, subject.item, scope)
      }
    }
  }

  claim every subject, _ in ledger.backlogs {
    every rank: Rank {
      if is_free
          and before.last_reply is :repeated_422
          and (old self).choice(name, ledger, plan, now, :untried).could_take(subject, rank) {
        scope is :untried
      }
    }
  }

  // An order never displaces an open one, is for a period that hasn't ended, and is needed.
  claim if result is some(order) {
    is_free
      and @warehouses[name].open == Open { order, is_in_doubt: false, is_being_sent: true }
      and order.warehouse == name
      and plan.is_open(order.subject.period, now.calendar)
      and order.quantity > 0
      and ledger.backlogs[order.subject].has_room_for(order.place, order.quantity)
  }

  // It's for no more than this warehouse's limit. It's for all of its queue's first shortfall, or
  // else for exactly that limit.
  claim if result is some(order) {
    limit = plan.order_limits.get(name)
    order.quantity <= (limit else order.quantity) and any kind: Scope {
      access = (old self).choice(name, ledger, plan, now, kind).access(order.subject.item)
      ledger.backlogs[order.subject].next(access, before.chart(order.subject)) is some(first)
        and first.place == order.place
        and first.rank.urgency == order.urgency
        and order.quantity == min(first.quantity, limit else first.quantity)
    }
  }

  // It never names a place that this warehouse's answer still stands for.
  claim if result is some(order) {
    not before.has_turned_down(order.subject.item, order.destination(), now)
  }

  // Nothing goes by way of another place while any warehouse could be asked to deliver it directly.
  // That place is the nearest around it which has a report, and which this one hasn't turned down.
  claim if result is some(order) and order.by_way_of is some(outer) {
    backlog = ledger.backlogs[order.subject]
    choice.is_cut_off(order.subject.item, order.place)
      and before.has_422_standing(order.subject.item, order.place, now)
      and is_within(order.place, outer)
      and backlog.reported(outer) > 0
      and every other: Text {
        if is_within(order.place, other) and backlog.reported(other) > 0 {
          is_within(outer, other) or before.has_turned_down(order.subject.item, other, now)
        }
      }
  }

  // It takes no stock from a more urgent need that this warehouse could supply by way of a
  // district. After a repeated 422, that needn't count a district which it has declined too.
  claim if result is some(order) {
    any kind: Scope {
      ahead = (old self).choice(name, ledger, plan, now, kind).kept_for(order.subject.item)
      (before.last_reply is :repeated_422 or kind is :anywhere)
        and not choice.is_wanted_above(order.subject.item, order.urgency, ahead)
    }
  }

  // It carries the urgency of the need that it's for, and no need that it could take is ahead.
  claim if result is some(order) {
    any served: Rank {
      served.urgency == order.urgency
        and ledger.backlogs[order.subject].is_toward_demand(order.place, order.quantity, served)
        and every subject, _ in ledger.backlogs {
          every rank: Rank {
            if choice.could_take(subject, rank) {
              served.is_no_later_than(rank)
                or before.puts_behind(subject.item, order.subject.item, scope)
            }
          }
        }
    }
  }

  warehouse = @warehouses[name]
  if warehouse.open is not none or now.uptime < warehouse.rests_until { return none }

  // There may be so many declined places that some 422 has always lapsed, so they take turns with
  // the others.
  untried: List<Offer> = if warehouse.last_reply is :repeated_422 {
    @choice(name, ledger, plan, now, :untried).offers()
  } else {
    []
  }

  offers = @choice(name, ledger, plan, now, :anywhere).offers()
  @warehouses[name].keeping.time_waits([untried[..], offers[..]], now)
  Offer { subject, shortfall, delay, .. } = try (first_of(untried) else first_of(offers))
  spec served = shortfall.rank
  @order_count += 1
  order = Order {
    id: "{@id_prefix}-{@order_count}",
    warehouse: name,
    subject,
    place: shortfall.place,
    quantity: plan.load_for(name, shortfall.quantity),  // The rest stays in the queue.
    urgency: shortfall.rank.urgency,
    by_way_of: if shortfall.destination == shortfall.place { none } else { shortfall.destination },
  }

  // The order is as good as the offer that it came from, in the scope that made that offer.
  spec used: Scope = if first_of(untried) is none { :anywhere } else { :untried }
  spec made = (old self).choice(name, ledger, plan, now, used)
  spec item = order.subject.item
  spec to = order.destination()
  prove (first_of(untried) else first_of(offers)) is some(it) and made.is_due(it) and it.can_go()
  prove made.access(item).allows(to)
  prove not before.has_turned_down(item, to, now)
  prove used is :anywhere or before.declined_until(item, to) is none
  prove not made.is_wanted_above(item, order.urgency, made.kept_for(item))
  prove used is :anywhere or before.scope_of(order) is :untried

  // This names the rank that the last claim is about.
  spec kind = before.scope_of(order)
  prove every rival, _ in ledger.backlogs {
    every rank: Rank {
      if (old self).choice(name, ledger, plan, now, kind).could_take(rival, rank) {
        served.is_no_later_than(rank) or before.puts_behind(rival.item, order.subject.item, kind)
      }
    }
  }

  prove ledger.backlogs[order.subject].is_toward_demand(order.place, order.quantity, served)

  @warehouses[name].open = Open { order, is_in_doubt: false, is_being_sent: true }
  @warehouses[name].keeping.has_given_up = delay is :given_up
  order
}

// Returns how much of an order the warehouse has accepted, or none if that isn't known.
fn resolution(outcome: Outcome, is_in_doubt: Bool) -> Int? {
  match outcome {
    :accepted(quantity) => quantity
    :declined => 0
    // That this call had no effect says nothing about an earlier one.
    :busy(_) | :not_taken(_) | :rejected(_) => if is_in_doubt { none } else { 0 }
    :unknown => none
  }
}

// Takes the outcome of the call to this warehouse, and returns the answer to record, if it's one.
pub fn Dispatcher.finish_call(
  edit self,
  name: Str,
  outcome: Outcome,
  ledger: Ledger,
  now: Now,
) -> Event? {
  spec before = (old @warehouses)[name].open
  spec had_no_effect = outcome is :busy(_) | :not_taken(_) | :rejected(_)

  proved require @has_charted(ledger)
  claim @has_charted(ledger)
  claim keeps_doubts(old self, self, apart_from: name)

  // An unknown outcome leaves the order in doubt, and only the warehouse's own answer ends that.
  claim if before is some(open) and (outcome is :unknown or (open.is_in_doubt and had_no_effect)) {
    result is none
      and @warehouses[name].open
        == Open { order: open.order, is_in_doubt: true, is_being_sent: false }
  }

  claim if before is some(open) and outcome is :accepted(quantity) {
    result == Event.answered(open.order.id, quantity)
  }

  // An order that plainly wasn't taken goes back whole.
  claim if before is some(open)
      and (outcome is :declined or (not open.is_in_doubt and had_no_effect)) {
    result == Event.answered(open.order.id, 0)
  }

  // An order that finds the warehouse busy uses up no turn, and leaves no trace but the pause.
  claim if outcome is :busy(pause) {
    after = @warehouses[name]
    rests_until = max(now.uptime + @retry, now.uptime + pause)
    keeps_turns(old self, self)
      and identical(after, Warehouse { ..(old @warehouses)[name], open: after.open, rests_until })
  }

  // A 404 or the like loses ground to the items that it lacks. If it's for one of them, that one
  // goes last again. Otherwise it counts for each of them.
  claim if outcome is :not_taken(_) and before is some(open) and not open.is_in_doubt {
    earlier = (old @warehouses)[name]
    if earlier.shortages.lacks.has(open.order.subject.item) {
      scope: Scope = if earlier.last_reply is :repeated_422 { :untried } else { :anywhere }
      @warehouses[name].shortages.last_since(open.order.subject.item, scope) == now.uptime
    } else {
      every item, lack in earlier.shortages.lacks {
        @warehouses[name].shortages.lacks.get(item) is some(later)
          and later.other_orders > lack.other_orders
      }
    }
  }

  // A 422 for a place and item that it had declined before gives the others the next turn. Any
  // other outcome ends that turn.
  claim if outcome is not :busy(_) and before is some(open) {
    (@warehouses[name].last_reply is :repeated_422)
      == (outcome is :declined and (old @warehouses)[name].has_declined(open.order))
  }

  // A 422 stands for 10 minutes, for the item and the place that its order named. No other answer
  // ends or extends it.
  claim every other, warehouse in old @warehouses {
    every item: Text {
      every place: Text {
        is_declined = outcome is :declined
          and other == name
          and before is some(open)
          and open.order.subject.item == item
          and open.order.destination() == place
        ends = @warehouses[other].declined_until(item, place)
        if is_declined {
          ends == now.uptime + 10m
        } else {
          ends == warehouse.declined_until(item, place)
        }
      }
    }
  }

  edit warehouse = @warehouses[name]
  open = warehouse.open.take() else panic("only an open order is sent")
  warehouse.learn(open, outcome, @retry, now)
  Open { order, is_in_doubt, .. } = take open
  if outcome is :declined {
    declines = warehouse.refusals.declines
    mark_charts(edit warehouse.charts, declines, order.subject.item, order.destination(), ledger)
  }

  if resolution(outcome, is_in_doubt) is some(accepted) { return :answered(order.id, accepted) }
  warehouse.open = Open { order, is_in_doubt: true, is_being_sent: false }
  none
}
