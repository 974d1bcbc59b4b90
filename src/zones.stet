// What operators have said of each zone.
must not panic

import ./instance { UnixMs, Zone }
import ./silence { Uptime }

// By the time that an opening is forgotten, any closing from before it is refused for its date.
const opening_retention = 12h

// A CLOSE or an OPEN.
pub data Order { sent: UnixMs, closes: Bool }

// The latest order wins, and a closing wins a tie.
pub fn Order.loses_to(self, other: Order) -> Bool { (@sent, @closes) < (other.sent, other.closes) }

pub type Zones {
  pub readonly orders: Map<Zone, Order> = Map(),  // all that outlasts a restart
  pub readonly closed: Set<Zone> = Set(),
  pub readonly opened_at: Map<Zone, Uptime> = Map(),
}
  claim every zone: Zone { @closed.has(zone) == (@orders.get(zone)?.closes == true) }
  claim every zone: Zone { @opened_at.has(zone) == (@orders.get(zone)?.closes == false) }

pub fn Zones.new() -> Zones { Zones {} }

pub fn Zones.put(edit self, zone: Zone, order: Order, now: Uptime) {
  claim every each: Zone {
    @orders.get(each) == if each == zone { order } else { old @orders.get(each) }
  }

  @orders[zone] = order
  if order.closes {
    @closed.add(zone)
    @opened_at.swap_remove(zone)
  } else {
    @closed.swap_remove(zone)
    @opened_at[zone] = now
  }
}

// Forgets the zones that were opened long ago, and returns true if there were any.
pub fn Zones.forget_openings(edit self, now: Uptime) -> Bool {
  claim every zone: Zone {
    is_due = old @opened_at.get(zone) is some(at) and now - at >= 12h
    @orders.get(zone) == if is_due { none } else { old @orders.get(zone) }
  }

  claim result or identical(@orders, old @orders)
  claim identical(@closed, old @closed)

  due = @opened_at.filter((_, at) => now - at >= opening_retention).keys()
  for at, zone in due {
    invariant identical(@closed, old @closed) and (at > 0 or identical(@orders, old @orders))
    invariant every each: Zone {
      @orders.get(each) == if due[..at].has(each) { none } else { old @orders.get(each) }
    }

    invariant every each: Zone {
      @opened_at.has(each) == (old @opened_at.has(each) and not due[..at].has(each))
    }

    @orders.swap_remove(zone)
    @opened_at.swap_remove(zone)
  }

  not due.is_empty()
}
