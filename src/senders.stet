// Decides whose datagrams are read. Any such sender can announce or drain any instance. And since a
// source address can be forged, and a reply is larger than its lookup, any such address could be
// flooded with replies. So the default leaves out the internet.
must not panic

import addr
import net
import ./protocol { Tag }

// Where a reply goes.
pub data Sender { peer: net.Peer, tag: Tag }

// This machine, and the private networks.
pub const default_networks = "127.0.0.0/8,::1/128,10.0.0.0/8,172.16.0.0/12,192.168.0.0/16,fc00::/7"

// An operator can also see the whole list, close zones and drop silent instances.
pub const default_operators = "127.0.0.0/8,::1/128"

// An operator has to be allowed too.
pub data Access { allowed: List<addr.Net>, operators: List<addr.Net> }

pub fn is_allowed(sender: addr.Addr, networks: [addr.Net]) -> Bool {
  networks.any(network => network.contains(sender))
}
