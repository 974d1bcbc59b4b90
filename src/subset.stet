// Chooses the few instances of a service that one caller is offered.
//
// Each caller ranks the instances by a hash of its name and their addresses, and gets the first few
// (rendezvous hashing). Nothing is remembered, so directories that list the same instances give the
// same answers, and a change to one instance doesn't reorder the others.
must not panic

import xxh
import ./instance { Address, Listing, Name }

pub const max_size = 5

pub data Caller { name: Name }

pub data Offer { address: Address, listing: Listing }

pub type Subset = List<Offer> where it.size <= max_size

// An offer, and where one caller ranks it. A lower cost comes first.
data Ranked { cost: u64, offer: Offer }

// Whether the offer is one of the listings, and has room for work.
pub spec fn is_available(listings: Map<Address, Listing>, offer: Offer) -> Bool {
  listings.get(offer.address) == offer.listing and offer.listing.capacity > 0
}

spec fn available_count(listings: [Listing]) -> Int {
  listings.count(listing => listing.capacity > 0)
}

pub fn choose(listings: Map<Address, Listing>, caller: Caller) -> Subset {
  claim every offer in result { is_available(listings, offer) }
  claim result.all_distinct(offer => offer.address)
  claim result.size == min(max_size, available_count(listings.values()))

  seed = xxh.xxh64(caller.name, 0)
  var best = List<Ranked>()
  for index in 0..listings.size {
    invariant every ranked in best {
      is_available(listings, ranked.offer) and listings.keys()[..index].has(ranked.offer.address)
    }

    invariant best.all_distinct(ranked => ranked.offer.address)
    invariant best.size == min(max_size, available_count(listings.values()[..index]))

    address = listings.key_at(index)
    listing = listings.value_at(index)
    if listing.capacity == 0 { continue }
    cost = cost_of(seed, address, listing)
    at = best.find_where(other => precedes(cost, address, other)) else best.size
    if at < max_size {
      best.insert(at, Ranked { cost, offer: Offer { address, listing } })
      best.truncate(max_size)
    }
  }

  best.map(ranked => ranked.offer)
}

// Addresses break a tie, so that the order of the listings never does.
fn precedes(cost: u64, address: Address, other: Ranked) -> Bool {
  cost < other.cost or (cost == other.cost and address < other.offer.address)
}

// Draws from an exponential distribution whose rate is the capacity, so an instance's chance of
// coming first is its share of the capacity. The bits of positive floats sort as the floats do.
fn cost_of(seed: u64, address: Address, listing: Listing) -> u64 {
  uniform = (F64(xxh.xxh64(address, seed) >> 12) + 0.5) / F64(1 << 52)
  (-uniform.ln() / F64(listing.capacity)).bits()
}
