// Finds what goes on one page of an operator's reply.
//
// A page begins past a key, and not at a position. So nothing is remembered between pages, and what
// comes or goes meanwhile doesn't shift the rest.
must not panic

import ./instance { Address, Listed, Name, UnixMs, Zone }

// This is more than a datagram has room for. So a reply that fits all its rows is the last page.
pub const max_rows = 128

pub type Row =
  | service(Name, listed: Size, quiet: Size)
  | instance(Address, Listed, silence: Duration)
  | zone(Zone, sent: UnixMs)

// The rows that come next, in order. A reply has as many of them as fit.
pub data Page { is_stale: Bool, rows: List<Row> }

// Returns the first `max_rows` keys past `after`, in order, without sorting the rest.
pub fn next_keys<K: Key + Ordered + Copy, V>(entries: Map<K, V>, after: K?) -> List<K> {
  var leaders = List<Size>()
  for index in 0..entries.size {
    key = entries.key_at(index)
    if after is some(start) and key <= start { continue }
    if leaders.size == max_rows and entries.key_at(leaders[max_rows - 1]) < key { continue }

    leaders.insert(leaders.partition_point(leader => entries.key_at(leader) < key), index)
    leaders.truncate(max_rows)
  }

  leaders.map(leader => copy entries.key_at(leader))
}
