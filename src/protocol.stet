// Reads requests and writes replies. README.md describes them.
must not panic

import ./directory { Answer, Refusal }
import ./instance {
  Address, Capacity, Drain, Heartbeat, Listed, Listing, Name, Slot, Stamp, UnixMs, Zone,
}
import ./paging { Page, Row }
import ./subset { Caller, Enough, Offer, Places }
import ./zones { Order }

// Every IP host accepts a UDP payload of this size, and every valid request is smaller.
pub const max_datagram_size = 508

const max_tag_size = 36

// The sender chooses a tag, and the reply repeats it.
pub type Tag = Text where 1 <= it.size <= max_tag_size and instance.is_word(it)

// A request that changes nothing.
pub type Query =
  | find(service: Name, caller: Caller)
  | services(after: Name?)
  | list(service: Name, after: Address?)
  | zones(after: Zone?)

pub type Command =
  | up(Heartbeat)
  | drain(Drain)
  | query(Query)
  | steer(Zone, Order)
  | gone(service: Name, sent: UnixMs)
  | malformed

// Even a malformed request can be one that only an operator may send.
pub data Request { tag: Tag, command: Command, needs_operator: Bool = false }

pub type Reply =
  | ok
  | refused(Refusal)
  | malformed
  | forbidden
  | unsaved
  | found(Answer)
  | page(Page)
  | dropped(count: Size)

// Returns none for what isn't meant as a request. That includes every reply, since two servers that
// answered each other's errors would never stop.
pub fn parse(datagram: [u8]) -> Request? {
  // Only the first two words decide whether there's a reply.
  claim (result is not none) == begins_as_request(datagram)

  // No address reaches the directory in the sender's own spelling.
  claim match result?.command {
    :up(Heartbeat { slot, .. }) | :drain(Drain { slot, .. }) => names_slot(datagram, slot)
    else => true
  }

  claim if result is some(request) and request.command is not :malformed {
    request.needs_operator == (request.command is not :up(_) | :drain(_) | :query(:find(_, _)))
  }

  words = words_of(datagram)
  if words.size < 2 { return none }
  tag = try Tag.of(words[1])
  command = match words[0] {
    "UP" => parse_up(words[2..])
    "DRAIN" => parse_drain(words[2..])
    "FIND" => parse_find(words[2..])
    "SERVICES" => parse_services(words[2..])
    "LIST" => parse_list(words[2..])
    "ZONES" => parse_zones(words[2..])
    "CLOSE" => parse_order(words[2..], closes: true)
    "OPEN" => parse_order(words[2..], closes: false)
    "GONE" => parse_gone(words[2..])
    else => return none
  }

  needs_operator = words[0] is not "UP" | "DRAIN" | "FIND"
  Request { tag, command: command else :malformed, needs_operator }
}

// A word that isn't UTF-8 keeps its place as an empty one, which no command, tag or field can be.
fn words_of(datagram: [u8]) -> List<Str> {
  spec raw = datagram.words().list()
  claim result.size == raw.size
  claim every at in 0..raw.size { result[at] == (raw[at].utf8() else "") }

  datagram.words().map(word => word.utf8() else "")
}

spec fn begins_as_request(datagram: [u8]) -> Bool {
  words = datagram.words().list()
  words.size >= 2
    and words[0].utf8() is some(command)
    and command is "UP" | "DRAIN" | "FIND" | "SERVICES" | "LIST" | "ZONES" | "CLOSE" | "OPEN"
      | "GONE"
    and words[1].utf8() is some(tag)
    and Tag.of(tag) is not none
}

spec fn names_slot(datagram: [u8], slot: Slot) -> Bool {
  words = datagram.words().list()
  words.size > 3
    and words[2].utf8() == slot.service
    and words[3].utf8() is some(address)
    and instance.parse_address(address) == slot.address
}

fn parse_up(fields: [Str]) -> Command? {
  [service, address, started, sent, zone, capacity] = fields else return none
  :up(Heartbeat {
    slot: try parse_slot(service, address),
    stamp: try parse_stamp(started, sent),
    listing: Listing {
      zone: try Zone.of(zone),
      capacity: try Capacity.of(try capacity.parse_digits(10)),
    },
  })
}

fn parse_drain(fields: [Str]) -> Command? {
  [service, address, started] = fields else return none
  :drain(Drain { slot: try parse_slot(service, address), started: try parse_time(started) })
}

fn parse_find(fields: [Str]) -> Command? {
  [service, name, zone, enough, ..] = fields else return none
  caller = Caller {
    name: try Name.of(name),
    zone: try Zone.of(zone),
    enough: try Enough.of(try enough.parse_digits(10)),
    places: try parse_places(fields[4..]),
  }

  :query(:find(try Name.of(service), caller))
}

fn parse_places(fields: [Str]) -> Places? {
  match fields {
    [] => subset.default_places
    [places] => Places.of(try places.parse_digits(10))
    else => none
  }
}

fn parse_services(fields: [Str]) -> Command? {
  match fields {
    [] => :query(:services(none))
    [after] => :query(:services(try Name.of(after)))
    else => none
  }
}

fn parse_list(fields: [Str]) -> Command? {
  match fields {
    [service] => :query(:list(try Name.of(service), none))
    [service, after] => :query(:list(try Name.of(service), try instance.parse_address(after)))
    else => none
  }
}

fn parse_zones(fields: [Str]) -> Command? {
  match fields {
    [] => :query(:zones(none))
    [after] => :query(:zones(try Zone.of(after)))
    else => none
  }
}

fn parse_order(fields: [Str], closes: Bool) -> Command? {
  [zone, sent] = fields else return none
  :steer(try Zone.of(zone), Order { sent: try parse_time(sent), closes })
}

fn parse_gone(fields: [Str]) -> Command? {
  [service, sent] = fields else return none
  :gone(try Name.of(service), try parse_time(sent))
}

fn parse_slot(service: Str, address: Str) -> Slot? {
  Slot { service: try Name.of(service), address: try instance.parse_address(address) }
}

fn parse_stamp(started: Str, sent: Str) -> Stamp? {
  stamp = Stamp { started: try parse_time(started), sent: try parse_time(sent) }

  if stamp.started <= stamp.sent { stamp } else { none }
}

fn parse_time(digits: Str) -> UnixMs? { UnixMs.of(try digits.parse_digits(10)) }

pub fn format(tag: Tag, reply: Reply) -> Text {
  claim result.size <= 508

  // So a lookup's reply is measured exactly.
  claim if reply is :found(Answer { offers, .. }) {
    result.size == reply_size(offers, offers.size) - 36 + tag.size
  }

  // A lookup's reply says whether it's stale, and has one line for each offer, in order.
  claim if reply is :found(Answer { is_stale, offers }) {
    result.bytes == heading(tag, is_stale, offers.size) + lines_of(offers)
  }

  claim if reply is :page(page) {
    result.bytes == page_text(tag, page, rows_that_fit(tag, page))
  }

  match reply {
    :ok => "OK {tag}\n"
    :dropped(count) => "OK {tag} {count}\n"
    :refused(refusal) => "ERR {tag} {refusal.name}\n"
    :malformed => "ERR {tag} malformed\n"
    :forbidden => "ERR {tag} forbidden\n"
    :unsaved => "ERR {tag} unsaved\n"
    :found(Answer { is_stale, offers }) => {
      var text = "{freshness(is_stale)} {tag} {offers.size}\n"
      for at, offer in offers {
        invariant text.size == reply_size(offers[..at], offers.size) - 36 + tag.size

        text.add(format_offer(offer))
      }

      text
    }
    :page(page) => format_page(tag, page, rows_that_fit(tag, page))
  }
}

fn freshness(is_stale: Bool) -> Str {
  if is_stale { "STALE" } else { "FRESH" }
}

// How many bytes are left beside these offers, in a lookup's reply that has `lines` in all. It
// allows for the longest tag, so that a caller's instances don't depend on its tag.
pub fn room_left(offers: [Offer], lines: Size) -> Int {
  proved require offers.size <= 16
  claim result == 508 - reply_size(offers, lines)

  var room = max_datagram_size - "FRESH  {lines}\n".size - max_tag_size
  for offer in offers { room -= format_offer(offer).size }

  room
}

pub fn format_offer(offer: Offer) -> Text {
  claim result.size == line_size(offer) and result.size <= 89

  "{offer.address} {offer.listing.zone} {offer.listing.capacity}\n"
}

// The heading's size depends on the count, and on whether that's all the rows.
pub fn rows_that_fit(tag: Tag, page: Page) -> Size {
  claim result <= page.rows.size and page_text(tag, page, result).size <= 508
  claim result == page.rows.size or page_text(tag, page, result + 1).size > 508

  // So paging always gets further, and rows that were cut off at `max_rows` never seem to end.
  claim (result > 0 or page.rows.is_empty()) and result < paging.max_rows

  var size = 0
  for at, row in page.rows {
    invariant size == text_of(page.rows[..at]).size and size >= 4 * at

    size += format_row(row).size
    if page_heading(tag, page, at + 1).size + size > max_datagram_size { return at }
  }

  page.rows.size
}

fn format_page(tag: Tag, page: Page, count: Size) -> Text {
  proved require count <= page.rows.size and page_text(tag, page, count).size <= 508
  claim result.bytes == page_text(tag, page, count)

  var text = page_heading(tag, page, count)
  for row in page.rows[..count] { text.add(format_row(row)) }

  text
}

fn page_heading(tag: Tag, page: Page, count: Size) -> Text {
  ending = if count == page.rows.size { "end" } else { "more" }
  "{freshness(page.is_stale)} {tag} {count} {ending}\n"
}

fn format_row(row: Row) -> Text {
  claim result.bytes == line_of(row) and 4 <= result.size <= 200

  match row {
    :service(name, listed, quiet) => "{name} {listed} {quiet}\n"
    :instance(address, Listed { started, listing }, silence) =>
      "{address} {started} {listing.zone} {listing.capacity} {silence.seconds()}\n"
    :zone(zone, sent) => "{zone} {sent}\n"
  }
}

// Whether one packet holds the reply, whatever its tag is.
pub spec fn fits(offers: [Offer]) -> Bool { reply_size(offers, offers.size) <= 508 }

// A heading has 44 bytes with the longest tag, besides its count.
pub spec fn reply_size(offers: [Offer], lines: Int) -> Int {
  44 + signed_decimal(lines).size + lines_size(offers)
}

pub spec fn lines_size(offers: [Offer]) -> Int { offers.sum(offer => line_size(offer)) }

pub spec fn line_size(offer: Offer) -> Int {
  offer.address.size + offer.listing.zone.size + signed_decimal(offer.listing.capacity).size + 3
}

spec fn heading(tag: Tag, is_stale: Bool, size: Int) -> [u8] {
  (if is_stale { "STALE ".bytes } else { "FRESH ".bytes })
    + tag.bytes
    + " "
    + signed_decimal(size)
    + "\n"
}

spec fn lines_of(offers: [Offer]) -> [u8] {
  Offer { address, listing } = offers.last() else return []
  lines_of(offers[..offers.size - 1])
    + (address.bytes + " " + listing.zone.bytes + " " + signed_decimal(listing.capacity) + "\n")
}

// The reply that has a page's first `count` rows.
spec fn page_text(tag: Tag, page: Page, count: Int) -> [u8] {
  (if page.is_stale { "STALE ".bytes } else { "FRESH ".bytes })
    + tag.bytes
    + " "
    + signed_decimal(count)
    + (if count == page.rows.size { " end\n".bytes } else { " more\n".bytes })
    + text_of(page.rows.first_items(count))
}

spec fn text_of(rows: [Row]) -> [u8] {
  last = rows.last() else return []
  text_of(rows[..rows.size - 1]) + line_of(last)
}

spec fn line_of(row: Row) -> [u8] {
  match row {
    :service(name, listed, quiet) =>
      name.bytes + " " + signed_decimal(listed) + " " + signed_decimal(quiet) + "\n"
    :instance(address, Listed { started, listing }, silence) => address.bytes
      + " "
      + signed_decimal(started)
      + " "
      + listing.zone.bytes
      + " "
      + signed_decimal(listing.capacity)
      + " "
      + signed_decimal(silence.seconds())
      + "\n"
    :zone(zone, sent) => zone.bytes + " " + signed_decimal(sent) + "\n"
  }
}
