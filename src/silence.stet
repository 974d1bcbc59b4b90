// Decides what to make of instances that aren't being heard.
must not panic

// How long the directory has been running, by a clock that can't be set.
pub type Uptime = Duration

// Instances should send a heartbeat every 2 seconds, but not in step. So one counts as quiet well
// before it expires, or an outage would drop its first victims before the rest were missed.
const quiet_after = 5s
const expire_after = 10s

// When the network returns, the heartbeats don't all come back at once either.
const settle_time = 5s

// If some instances are heard for this long, the network works, and the rest really are gone.
const max_doubt = 10m

pub fn is_quiet(heard: Uptime, now: Uptime) -> Bool { now - heard >= quiet_after }

pub fn has_expired(heard: Uptime, now: Uptime) -> Bool { now - heard >= expire_after }

// Counts the instances of all services. A newcomer that there's no room for isn't listed, but it
// still shows that the network works. The expired instances count as quiet too.
pub data Census { listed: Size, quiet: Size, expired: Size, is_newcomer_heard: Bool = false }
  where 0 <= quiet <= listed

// While the directory doubts its own network, it drops nobody and marks its replies stale. `since`
// is when the latest sudden silence came, or when nobody at all was last being heard. The doubt
// ends at `until`, unless most instances are quiet then.
pub type Trust = trusting | doubting(since: Uptime, until: Uptime)

// A directory that has just started hasn't had time to hear from everyone.
pub fn Trust.at_start() -> Trust { :doubting(0s, settle_time) }

pub fn Trust.after(self, census: Census, now: Uptime) -> Trust {
  // An empty list can't end a doubt. After a restart, it's all that there is to see of an outage.
  if census.listed == 0 and self is :doubting(_, _) { return :doubting(now, now + settle_time) }

  is_mass_silence = census.quiet > census.listed / 2
  is_anyone_heard = census.quiet < census.listed or census.is_newcomer_heard

  // The survivors of one mass silence can have another, which gets the whole of `max_doubt` too.
  is_sudden = census.quiet - census.expired > (census.listed - census.expired) / 2
  match self {
    :doubting(since, _) if is_mass_silence and is_anyone_heard and not is_sudden => if now - since
        < max_doubt {
      :doubting(since, now + settle_time)
    } else {
      :trusting
    }
    _ if is_mass_silence => :doubting(now, now + settle_time)
    :doubting(_, until) if now < until => self
    _ => :trusting
  }
}
