// How two choices compare: for other places, other orders of the listings, or other closed zones.
part of subset

// ## Places

// Asking for more places never takes away an instance.
pub proof fn more_places_take_nothing_away(
  listings: Map<Address, Listing>,
  closed: Set<Zone>,
  caller: Caller,
  places: Places,
) {
  spec greedy = Caller { ..caller, places }

  require places >= caller.places

  claim every offer in choose(listings, closed, caller) {
    choose(listings, closed, greedy).has(offer)
  }

  open_choice_grows(listings, closed, caller, places)
  open_choice_grows(listings, no_zones, caller, places)
}

proof fn open_choice_grows(
  listings: Map<Address, Listing>,
  closed: Set<Zone>,
  caller: Caller,
  places: Places,
) {
  spec greedy = Caller { ..caller, places }

  require places >= caller.places

  claim every offer in choose_open(listings, closed, caller) {
    choose_open(listings, closed, greedy).has(offer)
  }

  spec few = places_given(listings, closed, caller, caller.places)
  spec many = places_given(listings, closed, greedy, places)
  prove many >= few by {
    if many < few {
      room_is_steady(listings, listings, closed, closed, caller, greedy, many)
    }
  }

  uncut_is_steady(listings, listings, closed, closed, caller, greedy, many)
  uncut_grows(listings, closed, caller, few, many)
}

// With no zone closed, a caller gets all its places if one packet holds them.
pub proof fn only_the_packet_cuts(
  listings: Map<Address, Listing>,
  closed: Set<Zone>,
  caller: Caller,
) {
  spec whole = uncut(listings, closed, caller, caller.places)

  require closed.is_empty(), protocol.fits(whole)

  claim choose(listings, closed, caller) == whole

  spec given = places_given(listings, closed, caller, caller.places)
  if given < caller.places {
    size_grows(listings, closed, caller, given + 1, caller.places)
    prove can_grow(listings, closed, caller, given)
  }
}

proof fn uncut_grows(
  listings: Map<Address, Listing>,
  closed: Set<Zone>,
  caller: Caller,
  few: Places,
  many: Places,
) {
  require few <= many
  claim every offer in uncut(listings, closed, caller, few) {
    uncut(listings, closed, caller, many).has(offer)
  }

  fewer_places_are_the_first(listings, closed, caller, few, many)
}

proof fn fewer_places_are_the_first(
  listings: Map<Address, Listing>,
  closed: Set<Zone>,
  caller: Caller,
  few: Places,
  many: Places,
) {
  spec remote = remote_offers(listings, closed, caller, few)
  spec spilled = spilled_places(listings, closed, caller, few)

  require few <= many

  claim remote == remote_offers(listings, closed, caller, many).first_items(spilled)
  claim local_offers(listings, closed, caller, few)
    == local_offers(listings, closed, caller, many).first_items(few - remote.size)

  // Neither side has fewer places than before, so each keeps its first instances.
  spill_grows(shortfall(listings, closed, caller), caller.enough, few, many)
  fewer_are_the_first(
    listings,
    closed,
    caller,
    false,
    spilled,
    spilled_places(listings, closed, caller, many),
  )
  fewer_are_the_first(
    listings,
    closed,
    caller,
    true,
    few - remote.size,
    many - remote_offers(listings, closed, caller, many).size,
  )
}

proof fn fewer_are_the_first(
  listings: Map<Address, Listing>,
  closed: Set<Zone>,
  caller: Caller,
  is_local: Bool,
  few: Count,
  many: Count,
) {
  spec xs = best(listings, closed, caller, is_local, few)
  spec more = best(listings, closed, caller, is_local, many)
  spec ys = more.first_items(few)

  require few <= many

  claim xs == ys

  prove every x in xs { is_in_or_outranked(caller, x, ys, few) } by {
    prove is_in_or_outranked(caller, x, more, many)
  }

  prove every y in ys { is_in_or_outranked(caller, y, xs, few) } by {
    prove listings.get(y.address) == y.listing
  }

  same_leaders(caller, xs, ys, few)
}

// Each further place goes to one side, and takes none from the other.
proof fn spill_grows(shortfall: Size, enough: Enough, few: Places, many: Places) {
  require few <= many
  claim 0 <= spill(shortfall, enough, many) - spill(shortfall, enough, few) <= many - few
}

proof fn spill_is_missing_share(
  listings: Map<Address, Listing>,
  closed: Set<Zone>,
  caller: Caller,
  places: Places,
) {
  spec spilled = spilled_places(listings, closed, caller, places)

  claim spilled == missing_share(listings.values(), closed, caller, places)
  claim (spilled > 0) == (capacity_in(listings.values(), closed, caller.zone) < caller.enough)
}

// ## One packet

proof fn given_places_fit(listings: Map<Address, Listing>, closed: Set<Zone>, caller: Caller) {
  spec given = places_given(listings, closed, caller, caller.places)

  claim protocol.fits(uncut(listings, closed, caller, given))

  if given <= 5 { five_fit(uncut(listings, closed, caller, given)) }
}

proof fn five_fit(offers: [Offer]) {
  require offers.size <= 5
  claim protocol.fits(offers)

  prove every offer in offers { protocol.line_size(offer) <= 89 }
}

proof fn size_grows(
  listings: Map<Address, Listing>,
  closed: Set<Zone>,
  caller: Caller,
  few: Places,
  many: Places,
) {
  require few <= many, protocol.fits(uncut(listings, closed, caller, many))
  claim protocol.fits(uncut(listings, closed, caller, few))

  spec xs = local_offers(listings, closed, caller, few)
  spec ys = remote_offers(listings, closed, caller, few)
  fewer_places_are_the_first(listings, closed, caller, few, many)
  first_lines_are_smaller(local_offers(listings, closed, caller, many), xs.size)
  first_lines_are_smaller(remote_offers(listings, closed, caller, many), ys.size)
  lines_add_up(xs, ys)
  lines_add_up(
    local_offers(listings, closed, caller, many),
    remote_offers(listings, closed, caller, many),
  )
}

proof fn first_lines_are_smaller(offers: [Offer], count: Int) {
  require 0 <= count <= offers.size
  claim protocol.lines_size(offers[..count]) <= protocol.lines_size(offers)
}

proof fn lines_add_up(a: [Offer], b: [Offer]) {
  claim protocol.lines_size(a + b) == protocol.lines_size(a) + protocol.lines_size(b)
}

proof fn room_is_judged_right(
  listings: Map<Address, Listing>,
  closed: Set<Zone>,
  caller: Caller,
  ranking: Ranking,
  closed_firsts: Map<Zone, Ranked>,
  places: Places,
) {
  require places < 16, has_firsts(listings, closed, caller, closed_firsts)
  require ranking.serves(listings, closed, caller, places),
    ranking.serves(listings, closed, caller, places + 1)
  claim ranking.has_room_after(places, closed_firsts, caller)
    == can_grow(listings, closed, caller, places)

  spill_grows(ranking.shortfall, ranking.enough, places, places + 1)
  prove ranking.offers(places) == uncut(listings, closed, caller, places)
  prove ranking.offers(places + 1) == uncut(listings, closed, caller, places + 1)

  spec spilled = spilled_places(listings, closed, caller, places)
  prove every address, listing in listings {
    if blocks(listings, closed, caller, places, Offer { address, listing }) {
      not ranking.has_room_after(places, closed_firsts, caller)
    }
  } by {
    prove closed_firsts.get(listing.zone)?.offer == Offer { address, listing }
    prove would_stand_at(caller, Offer { address, listing }, ranking.remote, spilled)
  }

  if can_grow(listings, closed, caller, places) {
    prove protocol.fits(uncut(listings, closed, caller, places + 1))
    prove every _, first in closed_firsts {
      not blocks(listings, closed, caller, places, first.offer)
    } by {
      prove listings.get(first.offer.address) == first.offer.listing
    }

    if spilled_places(listings, closed, caller, places + 1) > spilled {
      prove every _, first in closed_firsts {
        would_stand_at(caller, first.offer, ranking.remote, spilled) == would_stand_at(
          caller,
          first.offer,
          remote_offers(listings, closed, caller, places + 1),
          spilled,
        )
      }
    }

    prove ranking.has_room_after(places, closed_firsts, caller)
  }
}

// ## Steadiness

// The same instances and closed zones give a caller the same subset, in whatever order they came.
pub proof fn is_steady(
  a: Map<Address, Listing>,
  b: Map<Address, Listing>,
  closed_a: Set<Zone>,
  closed_b: Set<Zone>,
  caller: Caller,
) {
  require a == b, closed_a == closed_b
  claim choose(a, closed_a, caller) == choose(b, closed_b, caller)

  open_choice_is_steady(a, b, closed_a, closed_b, caller)
  open_choice_is_steady(a, b, no_zones, no_zones, caller)
}

proof fn open_choice_is_steady(
  a: Map<Address, Listing>,
  b: Map<Address, Listing>,
  closed_a: Set<Zone>,
  closed_b: Set<Zone>,
  caller: Caller,
) {
  require a == b, closed_a == closed_b
  claim choose_open(a, closed_a, caller) == choose_open(b, closed_b, caller)

  spec places = min(
    places_given(a, closed_a, caller, caller.places),
    places_given(b, closed_b, caller, caller.places),
  )
  if places < caller.places {
    room_is_steady(a, b, closed_a, closed_b, caller, caller, places)
  }

  uncut_is_steady(a, b, closed_a, closed_b, caller, caller, places)
}

proof fn room_is_steady(
  a: Map<Address, Listing>,
  b: Map<Address, Listing>,
  closed_a: Set<Zone>,
  closed_b: Set<Zone>,
  caller: Caller,
  other: Caller,
  places: Places,
) {
  require a == b, closed_a == closed_b, other == Caller { ..caller, places: other.places }
  require places < 16
  claim can_grow(a, closed_a, caller, places) == can_grow(b, closed_b, other, places)

  uncut_is_steady(a, b, closed_a, closed_b, caller, other, places)
  uncut_is_steady(a, b, closed_a, closed_b, caller, other, places + 1)
  prove every offer: Offer {
    blocks(a, closed_a, caller, places, offer) == blocks(b, closed_b, other, places, offer)
  } by {
    prove leads_its_zone(a, caller, offer) == leads_its_zone(b, other, offer)
  }
}

proof fn uncut_is_steady(
  a: Map<Address, Listing>,
  b: Map<Address, Listing>,
  closed_a: Set<Zone>,
  closed_b: Set<Zone>,
  caller: Caller,
  other: Caller,
  places: Places,
) {
  require a == b, closed_a == closed_b, other == Caller { ..caller, places: other.places }
  claim spilled_places(a, closed_a, caller, places) == spilled_places(b, closed_b, other, places)
  claim remote_offers(a, closed_a, caller, places) == remote_offers(b, closed_b, other, places)
  claim uncut(a, closed_a, caller, places) == uncut(b, closed_b, other, places)

  permutation_of_equal_maps(a, b)
  prove shortfall(a, closed_a, caller) == shortfall(b, closed_b, other)

  // The two agree on the remote instances, and so on how many places are left for nearby ones.
  best_is_steady(
    a,
    b,
    closed_a,
    closed_b,
    caller,
    other,
    false,
    spilled_places(a, closed_a, caller, places),
  )
  best_is_steady(
    a,
    b,
    closed_a,
    closed_b,
    caller,
    other,
    true,
    places - remote_offers(a, closed_a, caller, places).size,
  )
}

// A ranking doesn't depend on whether a zone is closed, unless that zone is in it.
proof fn best_is_steady(
  a: Map<Address, Listing>,
  b: Map<Address, Listing>,
  closed_a: Set<Zone>,
  closed_b: Set<Zone>,
  caller: Caller,
  other: Caller,
  is_local: Bool,
  count: Count,
) {
  spec xs = best(a, closed_a, caller, is_local, count)
  spec ys = best(b, closed_b, other, is_local, count)

  require a == b, other == Caller { ..caller, places: other.places }
  require every x in xs { not closed_b.has(x.listing.zone) }
  require every y in ys { not closed_a.has(y.listing.zone) }

  claim xs == ys

  prove every x in xs { is_in_or_outranked(caller, x, ys, count) } by {
    prove b.get(x.address) == x.listing
  }

  prove every y in ys { is_in_or_outranked(caller, y, xs, count) } by {
    prove a.get(y.address) == y.listing
  }

  same_leaders(caller, xs, ys, count)
}

// Two rankings are the same if neither has an offer that the other wrongly left out.
proof fn same_leaders(caller: Caller, xs: [Offer], ys: [Offer], places: Int) {
  require xs.size <= places, ys.size <= places, is_in_order(caller, xs), is_in_order(caller, ys)
  require every x in xs { is_in_or_outranked(caller, x, ys, places) }
  require every y in ys { is_in_or_outranked(caller, y, xs, places) }
  claim xs == ys

  leaders_agree(caller, xs, ys, places, min(xs.size, ys.size))
}

proof fn leaders_agree(caller: Caller, xs: [Offer], ys: [Offer], places: Int, size: Int) {
  require 0 <= size <= min(xs.size, ys.size), is_in_order(caller, xs), is_in_order(caller, ys)
  require every x in xs { is_in_or_outranked(caller, x, ys, places) }
  require every y in ys { is_in_or_outranked(caller, y, xs, places) }
  claim every i in 0..size { xs[i] == ys[i] }

  if size > 0 { leaders_agree(caller, xs, ys, places, size - 1) }
}

// ## Closing a zone

spec fn adds_closing(before: Set<Zone>, after: Set<Zone>, zone: Zone) -> Bool {
  every each: Zone { after.has(each) == (before.has(each) or each == zone) }
}

spec fn lacks_zone(offers: [Offer], zone: Zone) -> Bool {
  every offer in offers { offer.listing.zone != zone }
}

// Closing a zone only moves a caller that was offered one of its instances.
pub proof fn closing_moves_no_others(
  listings: Map<Address, Listing>,
  before: Set<Zone>,
  after: Set<Zone>,
  zone: Zone,
  caller: Caller,
) {
  require every each: Zone { after.has(each) == (before.has(each) or each == zone) }
  require every offer in choose(listings, before, caller) { offer.listing.zone != zone }
  claim choose(listings, after, caller) == choose(listings, before, caller)

  if has_open_offer(listings, before) {
    closing_keeps_open_choice(listings, before, after, zone, caller)
  }
}

proof fn closing_keeps_open_choice(
  listings: Map<Address, Listing>,
  before: Set<Zone>,
  after: Set<Zone>,
  zone: Zone,
  caller: Caller,
) {
  require adds_closing(before, after, zone), lacks_zone(choose_open(listings, before, caller), zone)
  claim choose_open(listings, after, caller) == choose_open(listings, before, caller)

  spec was = places_given(listings, before, caller, caller.places)
  spec now = places_given(listings, after, caller, caller.places)
  if now < was {
    uncut_grows(listings, before, caller, now + 1, was)
    closing_takes_no_room(listings, before, after, zone, caller, now)
  } else if now > was {
    closing_makes_no_room(listings, before, after, zone, caller, was)
  }

  closing_keeps_uncut(listings, before, after, zone, caller, was)
}

proof fn closing_keeps_uncut(
  listings: Map<Address, Listing>,
  before: Set<Zone>,
  after: Set<Zone>,
  zone: Zone,
  caller: Caller,
  places: Places,
) {
  require adds_closing(before, after, zone),
    lacks_zone(uncut(listings, before, caller, places), zone)
  require shortfall(listings, after, caller) == shortfall(listings, before, caller)
  claim remote_offers(listings, after, caller, places)
    == remote_offers(listings, before, caller, places)
  claim uncut(listings, after, caller, places) == uncut(listings, before, caller, places)

  best_is_steady(
    listings,
    listings,
    before,
    after,
    caller,
    caller,
    false,
    spilled_places(listings, before, caller, places),
  )
  best_is_steady(
    listings,
    listings,
    before,
    after,
    caller,
    caller,
    true,
    places - remote_offers(listings, before, caller, places).size,
  )
}

proof fn closing_takes_no_room(
  listings: Map<Address, Listing>,
  before: Set<Zone>,
  after: Set<Zone>,
  zone: Zone,
  caller: Caller,
  places: Places,
) {
  require places < 16, can_grow(listings, before, caller, places)
  require adds_closing(before, after, zone),
    lacks_zone(uncut(listings, before, caller, places + 1), zone)
  require shortfall(listings, after, caller) == shortfall(listings, before, caller)
  claim can_grow(listings, after, caller, places)

  uncut_grows(listings, before, caller, places, places + 1)
  closing_keeps_uncut(listings, before, after, zone, caller, places)
  closing_keeps_uncut(listings, before, after, zone, caller, places + 1)

  // An instance of the newly closed zone would have been offered, had it been next.
  spec remote = remote_offers(listings, before, caller, places + 1)
  prove every offer: Offer {
    if blocks(listings, after, caller, places, offer) {
      blocks(listings, before, caller, places, offer)
    }
  } by {
    prove before.has(offer.listing.zone)
      or is_in_or_outranked(
        caller,
        offer,
        remote,
        spilled_places(listings, before, caller, places + 1),
      )
  }
}

proof fn closing_makes_no_room(
  listings: Map<Address, Listing>,
  before: Set<Zone>,
  after: Set<Zone>,
  zone: Zone,
  caller: Caller,
  places: Places,
) {
  require places < 16, can_grow(listings, after, caller, places)
  require adds_closing(before, after, zone),
    lacks_zone(uncut(listings, before, caller, places), zone)
  require shortfall(listings, after, caller) == shortfall(listings, before, caller)
  claim can_grow(listings, before, caller, places)

  closing_keeps_uncut(listings, before, after, zone, caller, places)
  prove every offer: Offer {
    if blocks(listings, before, caller, places, offer) {
      blocks(listings, after, caller, places, offer)
    }
  } by {
    closing_keeps_it_next(listings, before, after, zone, caller, places, offer)
  }

  if lacks_zone(uncut(listings, before, caller, places + 1), zone) {
    closing_keeps_uncut(listings, before, after, zone, caller, places + 1)
  } else {
    // The next place went to the zone's first instance, which has to fit once that's closed too.
    spec spilled = spilled_places(listings, before, caller, places)
    next_place_enters_zone(listings, before, caller, zone, places)
    spec next = remote_offers(listings, before, caller, places + 1)[spilled]
    closing_keeps_it_next(listings, before, after, zone, caller, places, next)
    prove not blocks(listings, after, caller, places, next)
  }
}

proof fn next_place_enters_zone(
  listings: Map<Address, Listing>,
  closed: Set<Zone>,
  caller: Caller,
  zone: Zone,
  places: Places,
) {
  spec spilled = spilled_places(listings, closed, caller, places)
  spec remote = remote_offers(listings, closed, caller, places + 1)
  spec offers = uncut(listings, closed, caller, places)
  spec more = uncut(listings, closed, caller, places + 1)

  require places < 16, lacks_zone(offers, zone), not lacks_zone(more, zone)

  claim spilled_places(listings, closed, caller, places + 1) == spilled + 1
    and remote.size == spilled + 1
  claim remote[spilled].listing.zone == zone
    and zone != caller.zone
    and is_available(listings, remote[spilled])
  claim leads_its_zone(listings, caller, remote[spilled])
  claim would_stand_at(caller, remote[spilled], remote, spilled)
  claim more.size == offers.size + 1
  claim protocol.lines_size(more)
    == protocol.lines_size(offers) + protocol.line_size(remote[spilled])

  spill_grows(shortfall(listings, closed, caller), caller.enough, places, places + 1)
  fewer_places_are_the_first(listings, closed, caller, places, places + 1)
  prove lacks_zone(remote_offers(listings, closed, caller, places), zone)
  prove lacks_zone(local_offers(listings, closed, caller, places + 1), zone)
  prove not lacks_zone(remote, zone)
  prove more == offers + [remote[spilled]]
}

// An offer that was next in line for a remote place still is, once another zone is closed.
proof fn closing_keeps_it_next(
  listings: Map<Address, Listing>,
  before: Set<Zone>,
  after: Set<Zone>,
  zone: Zone,
  caller: Caller,
  places: Places,
  offer: Offer,
) {
  spec spilled = spilled_places(listings, before, caller, places)
  spec xs = remote_offers(listings, before, caller, places + 1)
  spec ys = remote_offers(listings, after, caller, places + 1)

  require places < 16, adds_closing(before, after, zone)
  require shortfall(listings, after, caller) == shortfall(listings, before, caller)
  require remote_offers(listings, after, caller, places)
    == remote_offers(listings, before, caller, places)
  require spilled_places(listings, before, caller, places + 1) > spilled
  require would_stand_at(caller, offer, xs, spilled)

  claim would_stand_at(caller, offer, ys, spilled)

  spill_grows(shortfall(listings, before, caller), caller.enough, places, places + 1)
  fewer_places_are_the_first(listings, before, caller, places, places + 1)
  fewer_places_are_the_first(listings, after, caller, places, places + 1)
  prove ys.size >= spilled and ys[..spilled] == xs[..spilled]
  if ys.size > spilled {
    prove is_in_or_outranked(caller, ys[spilled], xs, spilled + 1)
  }
}
