// A plain model of the directory that's written from README.md, and shares no code with it. It
// words both the requests and the replies that they should get.
import xxh

pub type Service = search | mail
pub type Zone = east | west | north
pub type Verb = close | open
pub type Host = Int where 1 <= it <= 12

pub data Instance { service: Service, host: Host, started: Int }

pub data Beat { instance: Instance, sent: Int, zone: Zone, capacity: Int }

pub data Lookup { service: Service, caller: Int, zone: Zone, enough: Int, places: Int? = none }

// The cases that short, busy runs tend to miss.
pub type Situation =
  | five_of_more
  | more_than_five
  | spill
  | spare_places
  | silent_dropped
  | silent_replaced
  | doubt_ran_out
  | silence_believed
  | steered_away
  | only_closed_zones
  | opening_forgotten
  | drain_forgotten
  | drained_before_restart
  | drained
  | outdated
  | clock
  | full

pub data Entry { beat: Beat, heard: Int }

data Drained { instance: Instance, renewed: Int, is_restored: Bool = false }

data Steered { zone: Zone, verb: Verb, sent: Int, renewed: Int }

// `date` is in milliseconds, like an instance's times. The rest are in seconds since the start.
pub data Model {
  max_instances: Size = 100_000,
  max_per_service: Size = 10_000,
  max_with_drains: Size = 600_000,
  max_zones: Size = 1000,
  date: Int,
  second: Int = 0,
  entries: List<Entry> = [],
  drains: List<Drained> = [],
  zones: List<Steered> = [],
  is_stale: Bool = true,
  accepted: Int = 0,
  doubted_since: Int = 0,
  last_mass_silence: Int = 0,
  last_turned_away: Int = -5,
  seen: Set<Situation> = Set(),
}

const hour_ms = 3_600_000

// ## Requests

// The spelling varies with `started`, so instances that share an address spell it differently.
fn Instance.words(self) -> Text {
  ip = if @started % 2 == 0 { "[::FFFF:a00:{@host.hex(1)}]" } else { "10.0.0.{@host}" }
  "{@service.name} {ip}:80 {@started}"
}

pub fn Instance.drain_request(self) -> Text { "DRAIN t {@words()}" }

pub fn Beat.request(self) -> Text { "UP t {@instance.words()} {@sent} {@zone.name} {@capacity}" }

pub fn Lookup.request(self) -> Text {
  "FIND t {@service.name} caller-{@caller} {@zone.name} {@enough}"
    + if @places is some(places) { " {places}" } else { "" }
}

pub fn Verb.request(self, zone: Zone, sent: Int) -> Text {
  "{@name.upper_ascii()} t {zone.name} {sent}"
}

// ## Announcements

fn Instance.shares_slot(self, other: Instance) -> Bool {
  @service == other.service and @host == other.host
}

fn Instance.is_ended_by(self, drained: Instance) -> Bool {
  @shares_slot(drained) and @started <= drained.started
}

fn Model.refuse(edit self, reason: Situation) -> Text {
  @seen.add(reason)
  "ERR t {reason.name}\n"
}

pub fn Model.up(edit self, beat: Beat) -> Text {
  instance = beat.instance
  if @drains.find_where(drain => instance.is_ended_by(drain.instance)) is some(at) {
    @drains[at].renewed = @second
    if @drains[at].is_restored { @seen.add(:drained_before_restart) }
    return @refuse(:drained)
  }

  if not (@date - hour_ms <= beat.sent <= @date + hour_ms) { return @refuse(:clock) }

  if @entries.find_where(entry => entry.beat.instance.shares_slot(instance)) is some(at) {
    latest = @entries[at].beat
    if [beat.instance.started, beat.sent] < [latest.instance.started, latest.sent] {
      is_current = @date - 5000 <= beat.sent <= @date + 5000
      if @second - @entries[at].heard < 10 or not is_current { return @refuse(:outdated) }
      @seen.add(:silent_replaced)
    }

    @entries.remove(at)
  } else if not @has_room(instance.service) {
    @last_turned_away = @second
    return @refuse(:full)
  }

  @entries.push(Entry { beat, heard: @second })
  @accepted += 1
  "OK t\n"
}

fn Model.has_room(self, service: Service) -> Bool {
  @entries.size < @max_instances
    and @entries.count(entry => entry.beat.instance.service == service) < @max_per_service
    and @entries.size + @drains.size < @max_with_drains
}

pub fn Model.drain(edit self, instance: Instance) -> Text {
  listed = @entries.map(entry => entry.beat.instance)
  if instance.started > @date + hour_ms and not listed.has(instance) { return @refuse(:clock) }

  earlier = @drains.map(drain => drain.instance).filter(other => other.shares_slot(instance))
  needs_room = earlier.is_empty() and not listed.any(other => other.is_ended_by(instance))
  if needs_room and @entries.size + @drains.size >= @max_with_drains { return @refuse(:full) }

  latest = earlier.first_where(other => other.started > instance.started) else instance
  @drains.retain(drain => not drain.instance.shares_slot(instance))
  @drains.push(Drained { instance: latest, renewed: @second })
  @entries.retain(entry => not entry.beat.instance.is_ended_by(instance))
  "OK t\n"
}

// ## Operators

pub fn Model.steer(edit self, verb: Verb, zone: Zone, sent: Int) -> Text {
  if not (@date - hour_ms <= sent <= @date + hour_ms) { return @refuse(:clock) }

  if @zones.find_where(known => known.zone == zone) is some(at) {
    loses_tie = sent == @zones[at].sent and verb is :open and @zones[at].verb is :close
    if sent < @zones[at].sent or loses_tie { return @refuse(:outdated) }
    @zones.remove(at)
  } else if @zones.size == @max_zones {
    return @refuse(:full)
  }

  @zones.push(Steered { zone, verb, sent, renewed: @second })
  "OK t\n"
}

pub fn Model.gone(edit self, service: Service, sent: Int) -> Text {
  if not (@date - 5000 <= sent <= @date + 5000) { return @refuse(:clock) }

  before = @entries.size
  now = @second
  @entries.retain(entry => entry.beat.instance.service != service or now - entry.heard < 10)
  if @entries.size < before { @seen.add(:silence_believed) }
  "OK t {before - @entries.size}\n"
}

// ## Time

// Moves the clocks, and then checks once for silence and for old drains.
pub fn Model.pass(edit self, seconds: Int) {
  now = @second + seconds
  @second = now
  @date += 1000 * seconds

  heard = @entries.count(entry => now - entry.heard < 5)
  if heard < @entries.size - heard or (@is_stale and @entries.is_empty()) {
    is_anyone_heard = heard > 0 or (not @entries.is_empty() and now - @last_turned_away < 5)
    is_sudden = @entries.count(entry => 5 <= now - entry.heard < 10) > heard
    if not @is_stale or not is_anyone_heard or is_sudden { @doubted_since = now }
    @last_mass_silence = now
    @is_stale = now - @doubted_since < 600
    if not @is_stale { @seen.add(:doubt_ran_out) }
  } else if now - @last_mass_silence >= 5 {
    @is_stale = false
  }

  (entries, drains) = (@entries.size, @drains.size)
  if not @is_stale { @entries.retain(entry => now - entry.heard < 10) }
  @drains.retain(drain => now - drain.renewed < 12 * 3600)
  if @entries.size < entries { @seen.add(:silent_dropped) }
  if @drains.size < drains { @seen.add(:drain_forgotten) }

  zones = @zones.size
  @zones.retain(known => known.verb is :close or now - known.renewed < 12 * 3600)
  if @zones.size < zones { @seen.add(:opening_forgotten) }
}

pub fn Model.restart(edit self, is_list_too_old: Bool = false) {
  if is_list_too_old { @entries.clear() }
  self = Model {
    max_instances: @max_instances,
    max_per_service: @max_per_service,
    max_with_drains: @max_with_drains,
    max_zones: @max_zones,
    date: @date,
    entries: @entries.map(entry => Entry { beat: Beat { ..entry.beat, sent: 0 }, heard: 0 }),
    drains: @drains.map(drain => Drained {
      instance: drain.instance,
      renewed: 0,
      is_restored: true,
    }),
    zones: @zones.map(known => Steered { ..known, renewed: 0 }),
    seen: @seen,
  }
}

// ## Lookups

fn Beat.address(self) -> Text { "10.0.0.{@instance.host}:80" }

fn Beat.rank(self, caller: Int) -> F64 {
  hash = xxh.xxh64(@address(), xxh.xxh64("caller-{caller}"))
  -((F64(hash / 4096) + 0.5) / 4_503_599_627_370_496.0).ln() / F64(@capacity)
}

pub fn Model.find(edit self, lookup: Lookup) -> Text {
  anywhere = @entries
    .map(entry => entry.beat)
    .filter(beat => beat.instance.service == lookup.service and beat.capacity > 0)
    .sorted_by(beat => beat.rank(lookup.caller))
  open = anywhere.filter(
    beat => not @zones.any(known => known.zone == beat.zone and known.verb is :close)
  )
  if open.size < anywhere.size {
    @seen.add(if open.is_empty() { :only_closed_zones } else { :steered_away })
  }

  ranked = if open.is_empty() { anywhere } else { open }
  near = ranked.filter(beat => beat.zone == lookup.zone)
  far = ranked.filter(beat => beat.zone != lookup.zone)

  // Each place has an equal share of `enough`. A nearby place is earned by each whole share, and
  // the first by any capacity at all. These lines are so short that they always fit one packet.
  places = lookup.places else 5
  capacity = near.sum(beat => beat.capacity)
  var near_places = List
    .filled_by(places, at => at + 1)
    .count(shares => places * capacity >= shares * lookup.enough)
  if not near.is_empty() { near_places = max(near_places, 1) }

  spilled = far.first_items(places - near_places)
  offered = near.first_items(places - spilled.size) + spilled
  if places == 5 and near.size > 5 and spilled.is_empty() { @seen.add(:five_of_more) }
  if offered.size > 5 and not near.is_empty() and not spilled.is_empty() {
    @seen.add(:more_than_five)
  }

  if not near.is_empty() and 0 < spilled.size < far.size { @seen.add(:spill) }
  if offered.size - spilled.size > near_places { @seen.add(:spare_places) }

  lines = offered.map(beat => "{beat.address()} {beat.zone.name} {beat.capacity}\n")
  "{@freshness()} t {offered.size}\n{lines.join("")}"
}

fn Model.freshness(self) -> Str {
  if @is_stale or @accepted == 0 { "STALE" } else { "FRESH" }
}

// ## Pages

// Starts with all the lines past `after`, and takes off the last until the reply fits.
fn Model.page(self, lines: [Text], after: Str) -> Text {
  var shown = lines.filter(line => line.cut(' ').0 > after).sorted(), ending = "end"
  loop {
    reply = "{@freshness()} t {shown.size} {ending}\n{shown.join("")}"
    if reply.size <= 508 { return reply }
    _ = shown.pop()
    ending = "more"
  }
}

pub fn Model.services(self, after: Str) -> Text {
  lines = Service.all.filter_map(service => {
    entries = @entries.filter(entry => entry.beat.instance.service == service)
    quiet = entries.count(entry => @second - entry.heard >= 5)
    if entries.is_empty() { none } else { "{service.name} {entries.size} {quiet}\n" }
  })

  @page(lines, after)
}

pub fn Model.list(self, service: Service, after: Str) -> Text {
  lines = @entries.filter(entry => entry.beat.instance.service == service).map(entry => {
    Beat { instance, zone, capacity, .. } = entry.beat
    "{entry.beat.address()} {instance.started} {zone.name} {capacity} {@second - entry.heard}\n"
  })

  @page(lines, after)
}

pub fn Model.closed_zones(self, after: Str) -> Text {
  closed = @zones.filter(known => known.verb is :close)
  @page(closed.map(known => "{known.zone.name} {known.sent}\n"), after)
}
