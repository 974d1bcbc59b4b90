// Finds what goes on one page of an operator's reply.
//
// A page begins past a key, and not at a position. So nothing is remembered between pages, and what
// comes or goes meanwhile doesn't shift the rest.
must not panic

import ./instance { Address, Listed, Name, UnixMs, Zone }

// This is more than a datagram has room for. So a reply that fits all its rows is the last page.
pub const max_rows = 128

pub type Row =
  | service(Name, listed: Size, quiet: Size)
  | instance(Address, Listed, silence: Duration)
  | zone(Zone, sent: UnixMs)

// The rows that come next, in order. A reply has as many of them as fit.
pub data Page { is_stale: Bool, rows: List<Row> }

// Returns the first `max_rows` keys past `after`, in order, without sorting the rest.
pub fn next_keys<K: Key + Ordered + Copy, V>(entries: Map<K, V>, after: K?) -> List<K> {
  claim every key in result { entries.has(key) and is_past(key, after) }
  claim every i in 0..result.size {
    every j in i + 1..result.size { result[i] < result[j] }
  }

  // No key is passed over.
  claim every key, _ in entries {
    if is_past(key, after) {
      result.has(key) or (result.size == max_rows and result[max_rows - 1] < key)
    }
  }

  var leaders = List<Size>()
  for index in 0..entries.size {
    invariant every leader in leaders { leader < index and is_past(entries.key_at(leader), after) }
    invariant every i in 0..leaders.size {
      every j in i + 1..leaders.size { entries.key_at(leaders[i]) < entries.key_at(leaders[j]) }
    }

    invariant every done in 0..index {
      if is_past(entries.key_at(done), after) {
        leaders.has(done)
          or (leaders.size == max_rows
            and entries.key_at(leaders[max_rows - 1]) < entries.key_at(done))
      }
    }

    key = entries.key_at(index)
    if after is some(start) and key <= start { continue }
    if leaders.size == max_rows and entries.key_at(leaders[max_rows - 1]) < key { continue }

    leaders.insert(leaders.partition_point(leader => entries.key_at(leader) < key), index)
    leaders.truncate(max_rows)
  }

  leaders.map(leader => copy entries.key_at(leader))
}

pub spec fn is_past<K: Ordered + Exact>(key: K, after: K?) -> Bool {
  if after is some(start) { start < key } else { true }
}
