// Decides what to make of instances that aren't being heard.
must not panic

// How long the directory has been running, by a clock that can't be set.
pub type Uptime = Duration

// Instances should send a heartbeat every 2 seconds, so this allows for three that are lost.
const expire_after = 10s

pub fn has_expired(heard: Uptime, now: Uptime) -> Bool { now - heard >= expire_after }
