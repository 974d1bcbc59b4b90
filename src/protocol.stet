// Reads requests and writes replies. README.md describes them.
must not panic

import ./directory { Answer, Refusal }
import ./instance { Capacity, Drain, Heartbeat, Listing, Name, Slot, Stamp, UnixMs, Zone }
import ./subset { Caller, Enough, Offer }

// Every IP host accepts a UDP payload of this size, and every valid request is smaller.
pub const max_datagram_size = 508

// The sender chooses a tag, and the reply repeats it.
pub type Tag = Text where 1 <= it.size <= 36 and instance.is_word(it)

pub type Command =
  | up(Heartbeat)
  | drain(Drain)
  | find(service: Name, caller: Caller)
  | gone(service: Name, sent: UnixMs)
  | malformed

// Even a malformed request can be one that only an operator may send.
pub data Request { tag: Tag, command: Command, needs_operator: Bool = false }

pub type Reply =
  | ok
  | refused(Refusal)
  | malformed
  | forbidden
  | unsaved
  | found(Answer)
  | dropped(count: Size)

// Returns none for what isn't meant as a request. That includes every reply, since two servers that
// answered each other's errors would never stop.
pub fn parse(datagram: [u8]) -> Request? {
  // No address reaches the directory in the sender's own spelling.
  claim match result?.command {
    :up(Heartbeat { slot, .. }) | :drain(Drain { slot, .. }) => names_slot(datagram, slot)
    else => true
  }

  claim if result is some(request) and request.command is not :malformed {
    request.needs_operator == (request.command is not :up(_) | :drain(_) | :find(_, _))
  }

  words = (try datagram.utf8()).words().list()
  if words.size < 2 { return none }
  tag = try Tag.of(words[1])
  command = match words[0] {
    "UP" => parse_up(words[2..])
    "DRAIN" => parse_drain(words[2..])
    "FIND" => parse_find(words[2..])
    "GONE" => parse_gone(words[2..])
    else => return none
  }

  needs_operator = words[0] is not "UP" | "DRAIN" | "FIND"
  Request { tag, command: command else :malformed, needs_operator }
}

spec fn names_slot(datagram: [u8], slot: Slot) -> Bool {
  text = datagram.utf8() else return false
  words = text.words().list()
  words.size > 3 and words[2] == slot.service and instance.parse_address(words[3]) == slot.address
}

fn parse_up(fields: [Str]) -> Command? {
  [service, address, started, sent, zone, capacity] = fields else return none
  :up(Heartbeat {
    slot: try parse_slot(service, address),
    stamp: try parse_stamp(started, sent),
    listing: Listing {
      zone: try Zone.of(zone),
      capacity: try Capacity.of(try capacity.parse_digits(10)),
    },
  })
}

fn parse_drain(fields: [Str]) -> Command? {
  [service, address, started] = fields else return none
  :drain(Drain { slot: try parse_slot(service, address), started: try parse_time(started) })
}

fn parse_find(fields: [Str]) -> Command? {
  [service, name, zone, enough] = fields else return none
  caller = Caller {
    name: try Name.of(name),
    zone: try Zone.of(zone),
    enough: try Enough.of(try enough.parse_digits(10)),
  }

  :find(try Name.of(service), caller)
}

fn parse_gone(fields: [Str]) -> Command? {
  [service, sent] = fields else return none
  :gone(try Name.of(service), try parse_time(sent))
}

fn parse_slot(service: Str, address: Str) -> Slot? {
  Slot { service: try Name.of(service), address: try instance.parse_address(address) }
}

fn parse_stamp(started: Str, sent: Str) -> Stamp? {
  stamp = Stamp { started: try parse_time(started), sent: try parse_time(sent) }

  if stamp.started <= stamp.sent { stamp } else { none }
}

fn parse_time(digits: Str) -> UnixMs? { UnixMs.of(try digits.parse_digits(10)) }

pub fn format(tag: Tag, reply: Reply) -> Text {
  claim result.size <= 508

  // A lookup's reply says whether it's stale, and has one line for each offer, in order.
  claim if reply is :found(Answer { is_stale, offers }) {
    result.bytes == heading(tag, is_stale, offers.size) + lines_of(offers)
  }

  match reply {
    :ok => "OK {tag}\n"
    :dropped(count) => "OK {tag} {count}\n"
    :refused(refusal) => "ERR {tag} {refusal.name}\n"
    :malformed => "ERR {tag} malformed\n"
    :forbidden => "ERR {tag} forbidden\n"
    :unsaved => "ERR {tag} unsaved\n"
    :found(Answer { is_stale, offers }) => {
      freshness = if is_stale { "STALE" } else { "FRESH" }
      var text = "{freshness} {tag} {offers.size}\n"
      for at, offer in offers {
        // A heading has at most 45 bytes, and a line 89.
        invariant text.size <= 45 + 89 * at

        text.add("{offer.address} {offer.listing.zone} {offer.listing.capacity}\n")
      }

      text
    }
  }
}

spec fn heading(tag: Tag, is_stale: Bool, size: Int) -> [u8] {
  (if is_stale { "STALE ".bytes } else { "FRESH ".bytes })
    + tag.bytes
    + " "
    + signed_decimal(size)
    + "\n"
}

spec fn lines_of(offers: [Offer]) -> [u8] {
  Offer { address, listing } = offers.last() else return []
  lines_of(offers[..offers.size - 1])
    + (address.bytes + " " + listing.zone.bytes + " " + signed_decimal(listing.capacity) + "\n")
}
