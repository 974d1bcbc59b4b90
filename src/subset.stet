// Chooses the few instances of a service that one caller is offered.
must not panic

import ./instance { Address, Listing }

pub const max_size = 5

pub data Offer { address: Address, listing: Listing }

pub type Subset = List<Offer> where it.size <= max_size

pub fn choose(listings: Map<Address, Listing>) -> Subset {
  var offers = List<Offer>()
  for address, listing in listings {
    if listing.capacity > 0 and offers.size < max_size { offers.push(Offer { address, listing }) }
  }

  offers
}
