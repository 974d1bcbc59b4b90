// Chooses the few instances of a service that one caller is offered.
//
// Each caller ranks the instances by a hash of its name and their addresses, and gets the first few
// (rendezvous hashing). Nothing is remembered, so directories that list the same instances give the
// same answers, and a change to one instance doesn't reorder the others.
must not panic

part subset_lemmas

import xxh
import ./instance { Address, Listing, Name, Zone }
import ./protocol

pub const default_places = 5
const max_places = 16

// One packet holds this many of the longest lines.
const lines_that_always_fit = 5

const no_zones = Set<Zone>()

type Count = Int where 0 <= it <= max_places

// How many instances a caller wants. A low zone needs two, to keep one and spill one.
pub type Places = Int where 2 <= it <= max_places

// The total capacity below which a caller counts its zone as low.
pub type Enough = Int where 1 <= it <= 1_000_000_000_000

pub data Caller { name: Name, zone: Zone, enough: Enough, places: Places = default_places }

pub data Offer { address: Address, listing: Listing }

pub type Subset = List<Offer> where it.size <= max_places

// An offer, and where one caller ranks it. A lower cost comes first.
data Ranked { cost: u64, offer: Offer }

// The instances that a caller ranks first, inside its zone (local) and outside it (remote). There
// are enough for its places, and so for any fewer.
data Ranking { local: List<Offer>, remote: List<Offer>, shortfall: Size, enough: Enough }

// Keeps the caller out of the closed zones, unless that would leave it with nothing.
pub fn choose(listings: Map<Address, Listing>, closed: Set<Zone>, caller: Caller) -> Subset {
  claim result == choose_open(
    listings,
    if has_open_offer(listings, closed) { closed } else { no_zones },
    caller,
  )
  claim every offer in result { is_available(listings, offer) }
  claim result.all_distinct(offer => offer.address)
  claim protocol.fits(result)

  claim if has_open_offer(listings, closed) {
    every offer in result { not closed.has(offer.listing.zone) }
  }

  claim result.is_empty() == listings.values().all(listing => listing.capacity == 0)

  offers = choose_open(listings, closed, caller)
  if offers.is_empty() { choose_open(listings, no_zones, caller) } else { offers }
}

// Returns instances of the caller's zone, followed by any that it spills to. Those in closed
// zones count as having no capacity.
//
// If one packet can't hold them, this is the answer for fewer places. Cutting lines off its end
// instead would lose those that it spills to.
fn choose_open(listings: Map<Address, Listing>, closed: Set<Zone>, caller: Caller) -> Subset {
  spec is_low = capacity_in(listings.values(), closed, caller.zone) < caller.enough
  spec local_count = available_count(listings.values(), closed, caller.zone, is_local: true)
  spec remote_count = available_count(listings.values(), closed, caller.zone, is_local: false)
  spec given = places_given(listings, closed, caller, caller.places)

  claim result == uncut(listings, closed, caller, given)
  claim protocol.fits(result) and min(caller.places, 5) <= given <= caller.places
  claim every offer in result {
    is_available(listings, offer) and not closed.has(offer.listing.zone)
  }

  claim result.all_distinct(offer => offer.address)

  // A caller leaves its zone exactly when that's low and there's somewhere to go.
  claim result.any(offer => offer.listing.zone != caller.zone) == (is_low and remote_count > 0)

  // A nearby instance comes first if there is one, and nobody is left with nothing needlessly.
  claim if local_count > 0 { result.size > 0 and result[0].listing.zone == caller.zone }
  claim result.size >= min(local_count, given)
  claim result.is_empty() == not has_open_offer(listings, closed)
  claim if local_count == 0 { result.size == min(remote_count, given) }

  // Other zones get their places if they can fill them, and nearby instances come first in the
  // rest.
  spec remote_size = min(remote_count, missing_share(listings.values(), closed, caller, given))
  claim result.size == min(local_count + remote_size, given)
  claim every at, offer in result {
    (offer.listing.zone == caller.zone) == (at < result.size - remote_size)
  }

  ranking = rank(listings, closed, caller)
  places = places_that_fit(listings, closed, caller, ranking)
  proof given_places_fit(listings, closed, caller)
  proof spill_is_missing_share(listings, closed, caller, places)
  prove ranking.offers(places) == uncut(listings, closed, caller, given)
  prove remote_offers(listings, closed, caller, given).size == remote_size
  ranking.offers(places)
}

fn rank(listings: Map<Address, Listing>, closed: Set<Zone>, caller: Caller) -> Ranking {
  claim every places: Places {
    if places <= caller.places { result.serves(listings, closed, caller, places) }
  }

  lacking = shortfall(listings, closed, caller)
  spilled = spill(lacking, caller.enough, caller.places)
  remote = best(listings, closed, caller, is_local: false, count: spilled)
  local = best(listings, closed, caller, is_local: true, count: caller.places - remote.size)
  ranking = Ranking { local, remote, shortfall: lacking, enough: caller.enough }
  prove every places: Places {
    if places <= caller.places { ranking.serves(listings, closed, caller, places) }
  } by {
    fewer_places_are_the_first(listings, closed, caller, places, caller.places)
  }

  ranking
}

// How many of these places are for other zones.
fn Ranking.spilled(self, places: Places) -> Count { spill(@shortfall, @enough, places) }

fn Ranking.offers(self, places: Places) -> List<Offer> {
  remote = @remote.first_items(@spilled(places))
  @local.first_items(places - remote.size) + remote
}

// Adds one place at a time, until the caller has all that it asked for or the packet has no room.
fn places_that_fit(
  listings: Map<Address, Listing>,
  closed: Set<Zone>,
  caller: Caller,
  ranking: Ranking,
) -> Places {
  proved require every places: Places {
    if places <= caller.places { ranking.serves(listings, closed, caller, places) }
  }

  claim result == places_given(listings, closed, caller, caller.places)

  if caller.places <= lines_that_always_fit { return caller.places }
  closed_firsts = first_in_each_closed_zone(listings, closed, caller)
  for places in lines_that_always_fit..caller.places {
    proof room_is_judged_right(listings, closed, caller, ranking, closed_firsts, places)
    if not ranking.has_room_after(places, closed_firsts, caller) { return places }
  }

  caller.places
}

// Whether a caller that has `places` can be given one more. The longer answer has to fit, and so
// does any closed zone's instance that would have had the new place. Otherwise a closing could move
// a caller that wasn't offered the zone, by giving that place to a shorter line.
fn Ranking.has_room_after(
  self,
  places: Places,
  closed_firsts: Map<Zone, Ranked>,
  caller: Caller,
) -> Bool {
  proved require places < max_places

  longer = @offers(places + 1)
  if protocol.room_left(longer, lines: longer.size) < 0 { return false }

  // The new place couldn't have gone to a closed zone if it's a local one. And if the open zones
  // can't fill the remote places so far, a closed zone would have had one of those first.
  spilled = @spilled(places)
  is_new_place_local = @spilled(places + 1) == spilled
  if is_new_place_local or @remote.size < spilled { return true }

  offers = @offers(places)
  room = protocol.room_left(offers, lines: offers.size + 1)
  closed_firsts.all((_, first) => {
    not @would_come_next(first, spilled, caller) or protocol.format_offer(first.offer).size <= room
  })
}

// Whether a closed zone's instance ranks below the first `spilled` remote ones, and above the rest.
fn Ranking.would_come_next(self, shut_out: Ranked, spilled: Count, caller: Caller) -> Bool {
  (spilled == 0 or @remote_ranks_above(spilled - 1, shut_out, caller))
    and not @remote_ranks_above(spilled, shut_out, caller)
}

// Whether there's a remote instance at this position, and the caller ranks it above `other`.
fn Ranking.remote_ranks_above(self, at: Int, other: Ranked, caller: Caller) -> Bool {
  offer = @remote.get(at) else return false
  ranks_above(cost_of(seed_of(caller), offer.address, offer.listing), offer.address, other)
}

// Returns the instance that the caller ranks first in each closed zone but its own.
fn first_in_each_closed_zone(
  listings: Map<Address, Listing>,
  closed: Set<Zone>,
  caller: Caller,
) -> Map<Zone, Ranked> {
  claim has_firsts(listings, closed, caller, result)

  var firsts = Map<Zone, Ranked>()
  if closed.is_empty() { return firsts }
  seed = seed_of(caller)
  for address, listing in listings {
    invariant every zone, first in firsts {
      first.offer.listing.zone == zone
        and is_shut_out(listings, closed, caller, first.offer)
        and first.cost == cost_of(seed, first.offer.address, first.offer.listing)
    }

    invariant every done, seen in listings {
      offer = Offer { address: done, listing: seen }
      if not _rest.has(done) and is_shut_out(listings, closed, caller, offer) {
        firsts.get(seen.zone) is some(first) and not outranks(caller, offer, first.offer)
      }
    }

    if listing.capacity == 0 or listing.zone == caller.zone or not closed.has(listing.zone) {
      continue
    }

    cost = cost_of(seed, address, listing)
    if firsts.get(listing.zone) is some(first) and not ranks_above(cost, address, first) {
      continue
    }

    firsts[listing.zone] = Ranked { cost, offer: Offer { address, listing } }
  }

  firsts
}

// How much capacity the caller's zone lacks.
fn shortfall(listings: Map<Address, Listing>, closed: Set<Zone>, caller: Caller) -> Size {
  claim result == max(caller.enough - capacity_in(listings.values(), closed, caller.zone), 0)
  claim result <= caller.enough
  claim (result == caller.enough)
    == (available_count(listings.values(), closed, caller.zone, is_local: true) == 0)

  if closed.has(caller.zone) { return caller.enough }
  var lacking = caller.enough
  for _, listing in listings {
    if listing.zone == caller.zone { lacking = max(lacking - listing.capacity, 0) }
  }

  lacking
}

// How many places go to other zones. It grows with the shortfall, so that load shifts gradually,
// and one place is kept for as long as the caller's zone has any capacity.
fn spill(shortfall: Size, enough: Enough, places: Places) -> Count {
  claim if shortfall < enough {
    result == min(places - places * (enough - shortfall) / enough, places - 1)
  }

  if shortfall >= enough { return places }
  min((places * shortfall).ceil_div(enough), places - 1)
}

// Returns the available instances that the caller ranks first, inside its zone or outside it.
fn best(
  listings: Map<Address, Listing>,
  closed: Set<Zone>,
  caller: Caller,
  is_local: Bool,
  count: Count,
) -> List<Offer> {
  claim every offer in result {
    is_available(listings, offer) and is_candidate(offer.listing, closed, caller.zone, is_local)
  }

  claim result.all_distinct(offer => offer.address)
  claim result.size == min(count, available_count(listings.values(), closed, caller.zone, is_local))
  claim is_in_order(caller, result)
  claim every address, listing in listings {
    if is_candidate(listing, closed, caller.zone, is_local) {
      is_in_or_outranked(caller, Offer { address, listing }, result, count)
    }
  }

  if count == 0 { return [] }
  seed = seed_of(caller)
  var leaders = List<Ranked>()
  for index in 0..listings.size {
    invariant every leader in leaders {
      is_available(listings, leader.offer)
        and is_candidate(leader.offer.listing, closed, caller.zone, is_local)
        and listings.keys()[..index].has(leader.offer.address)
        and leader.cost == cost_of(seed, leader.offer.address, leader.offer.listing)
    }

    invariant leaders.size
      == min(count, available_count(listings.values()[..index], closed, caller.zone, is_local))
    invariant every i in 0..leaders.size {
      every j in i + 1..leaders.size { outranks(caller, leaders[i].offer, leaders[j].offer) }
    }

    invariant every done in 0..index {
      seen = Offer { address: listings.key_at(done), listing: listings.value_at(done) }
      if is_candidate(seen.listing, closed, caller.zone, is_local) {
        leaders.any(leader => leader.offer.address == seen.address)
          or (leaders.size == count
            and every leader in leaders { outranks(caller, leader.offer, seen) })
      }
    }

    address = listings.key_at(index)
    listing = listings.value_at(index)
    if listing.capacity == 0 or (listing.zone == caller.zone) != is_local { continue }
    if closed.has(listing.zone) { continue }

    cost = cost_of(seed, address, listing)
    at = leaders.find_where(leader => ranks_above(cost, address, leader)) else leaders.size
    if at < count {
      leaders.insert(at, Ranked { cost, offer: Offer { address, listing } })
      leaders.truncate(count)
    }
  }

  leaders.map(leader => leader.offer)
}

// Whether the instance with this cost and address ranks above `other`. Addresses break a tie, so
// that the order of the listings never does.
fn ranks_above(cost: u64, address: Address, other: Ranked) -> Bool {
  cost < other.cost or (cost == other.cost and address < other.offer.address)
}

fn seed_of(caller: Caller) -> u64 { xxh.xxh64(caller.name, 0) }

// Draws from an exponential distribution whose rate is the capacity, so an instance's chance of
// coming first is its share of the capacity. The bits of positive floats sort as the floats do.
fn cost_of(seed: u64, address: Address, listing: Listing) -> u64 {
  uniform = (F64(xxh.xxh64(address, seed) >> 12) + 0.5) / F64(1 << 52)
  (-uniform.ln() / F64(listing.capacity)).bits()
}

// ## The terms of the claims

// Whether the offer is one of the listings, and has room for work.
spec fn is_available(listings: Map<Address, Listing>, offer: Offer) -> Bool {
  listings.get(offer.address) == offer.listing and offer.listing.capacity > 0
}

pub spec fn has_open_offer(listings: Map<Address, Listing>, closed: Set<Zone>) -> Bool {
  listings.values().any(listing => listing.capacity > 0 and not closed.has(listing.zone))
}

spec fn is_candidate(listing: Listing, closed: Set<Zone>, zone: Zone, is_local: Bool) -> Bool {
  listing.capacity > 0 and not closed.has(listing.zone) and (listing.zone == zone) == is_local
}

spec fn available_count(listings: [Listing], closed: Set<Zone>, zone: Zone, is_local: Bool) -> Int {
  listings.count(listing => is_candidate(listing, closed, zone, is_local))
}

spec fn capacity_in(listings: [Listing], closed: Set<Zone>, zone: Zone) -> Int {
  if closed.has(zone) { return 0 }
  listings.sum(listing => if listing.zone == zone { listing.capacity } else { 0 })
}

// The missing share of the places, rounded up. A zone that has any capacity keeps one.
spec fn missing_share(listings: [Listing], closed: Set<Zone>, caller: Caller, places: Int) -> Int {
  capacity = capacity_in(listings, closed, caller.zone)
  if capacity == 0 { return places }
  (places - places * capacity / caller.enough).clamp(0, places - 1)
}

spec fn outranks(caller: Caller, a: Offer, b: Offer) -> Bool {
  seed = seed_of(caller)
  (cost_of(seed, a.address, a.listing), a.address)
    < (cost_of(seed, b.address, b.listing), b.address)
}

spec fn is_in_order(caller: Caller, offers: [Offer]) -> Bool {
  every i in 0..offers.size {
    every j in i + 1..offers.size { outranks(caller, offers[i], offers[j]) }
  }
}

// Whether the offer was chosen, or else every place went to one that the caller ranks higher.
spec fn is_in_or_outranked(caller: Caller, offer: Offer, chosen: [Offer], places: Int) -> Bool {
  chosen.has(offer)
    or (chosen.size == places and every other in chosen { outranks(caller, other, offer) })
}

// The answer for this many places, as if a packet could hold any number.
spec fn uncut(
  listings: Map<Address, Listing>,
  closed: Set<Zone>,
  caller: Caller,
  places: Places,
) -> [Offer] {
  local_offers(listings, closed, caller, places) + remote_offers(listings, closed, caller, places)
}

spec fn local_offers(
  listings: Map<Address, Listing>,
  closed: Set<Zone>,
  caller: Caller,
  places: Places,
) -> [Offer] {
  best(
    listings,
    closed,
    caller,
    true,
    places - remote_offers(listings, closed, caller, places).size,
  )
}

spec fn remote_offers(
  listings: Map<Address, Listing>,
  closed: Set<Zone>,
  caller: Caller,
  places: Places,
) -> [Offer] {
  best(listings, closed, caller, false, spilled_places(listings, closed, caller, places))
}

spec fn spilled_places(
  listings: Map<Address, Listing>,
  closed: Set<Zone>,
  caller: Caller,
  places: Places,
) -> Int {
  spill(shortfall(listings, closed, caller), caller.enough, places)
}

// Up to five places are always given. Past those, they're given until one has no room.
spec fn places_given(
  listings: Map<Address, Listing>,
  closed: Set<Zone>,
  caller: Caller,
  wanted: Places,
) -> Int {
  claim min(wanted, 5) <= result <= wanted
  claim every places in 5..result { can_grow(listings, closed, caller, places) }
  claim result == wanted or not can_grow(listings, closed, caller, result)

  if wanted <= 5 { return wanted }
  fewer = places_given(listings, closed, caller, wanted - 1)
  if fewer == wanted - 1 and can_grow(listings, closed, caller, fewer) { wanted } else { fewer }
}

spec fn can_grow(
  listings: Map<Address, Listing>,
  closed: Set<Zone>,
  caller: Caller,
  places: Int,
) -> Bool {
  opaque
  2 <= places < 16
    and protocol.fits(uncut(listings, closed, caller, places + 1))
    and every address, listing in listings {
      not blocks(listings, closed, caller, places, Offer { address, listing })
    }
}

// Whether the next place would bring a closed zone into the answer if that were open, with this
// offer, and the packet has no room for it.
spec fn blocks(
  listings: Map<Address, Listing>,
  closed: Set<Zone>,
  caller: Caller,
  places: Int,
  offer: Offer,
) -> Bool {
  if not (2 <= places < 16) { return false }
  spilled = spilled_places(listings, closed, caller, places)
  offers = uncut(listings, closed, caller, places)
  is_shut_out(listings, closed, caller, offer)
    and leads_its_zone(listings, caller, offer)
    and spilled_places(listings, closed, caller, places + 1) > spilled
    and would_stand_at(caller, offer, remote_offers(listings, closed, caller, places + 1), spilled)
    and protocol.reply_size(offers, offers.size + 1) + protocol.line_size(offer) > 508
}

spec fn is_shut_out(
  listings: Map<Address, Listing>,
  closed: Set<Zone>,
  caller: Caller,
  offer: Offer,
) -> Bool {
  is_available(listings, offer)
    and closed.has(offer.listing.zone)
    and offer.listing.zone != caller.zone
}

spec fn leads_its_zone(listings: Map<Address, Listing>, caller: Caller, offer: Offer) -> Bool {
  every address, listing in listings {
    if listing.zone == offer.listing.zone and listing.capacity > 0 {
      not outranks(caller, Offer { address, listing }, offer)
    }
  }
}

spec fn would_stand_at(caller: Caller, offer: Offer, ranked: [Offer], at: Int) -> Bool {
  0 <= at <= ranked.size
    and (at == 0 or outranks(caller, ranked[at - 1], offer))
    and (at == ranked.size or not outranks(caller, ranked[at], offer))
}

// Whether the ranking has all that the answer for this many places needs.
spec fn Ranking.serves(
  self,
  listings: Map<Address, Listing>,
  closed: Set<Zone>,
  caller: Caller,
  places: Places,
) -> Bool {
  remote = remote_offers(listings, closed, caller, places)
  @shortfall == shortfall(listings, closed, caller)
    and @enough == caller.enough
    and @remote.first_items(spilled_places(listings, closed, caller, places)) == remote
    and @local.first_items(places - remote.size) == local_offers(listings, closed, caller, places)
}

spec fn has_firsts(
  listings: Map<Address, Listing>,
  closed: Set<Zone>,
  caller: Caller,
  firsts: Map<Zone, Ranked>,
) -> Bool {
  (every _, first in firsts {
    is_shut_out(listings, closed, caller, first.offer)
      and leads_its_zone(listings, caller, first.offer)
      and first.cost == cost_of(seed_of(caller), first.offer.address, first.offer.listing)
  })
    and every address, listing in listings {
      offer = Offer { address, listing }
      if is_shut_out(listings, closed, caller, offer) and leads_its_zone(listings, caller, offer) {
        firsts.get(listing.zone)?.offer == offer
      }
    }
}
