# Notes

## Rules that must always hold
Comments in src/directory_runs.stet cite these by number. README.md gives the program's limits.

1. Once my instance's drain has been accepted, nobody is sent to it, however late an older heartbeat
   arrives. Once the drain is confirmed, no restart or crash puts my instance back on offer either, even
   after the drain is forgotten. A drain that's refused doesn't count.
2. I get the same instances each time that I ask, for as long as the instances are unchanged. That holds
   through a restart, also in the middle of an outage, and through an upgrade, so the hash and the
   weights never change. But a list that's too old isn't restored, and nor is an instance that was saved
   at the broadcast address.
3. No instance appears twice in a reply.
4. Every reply fits one packet.
5. I'm only sent to another zone when mine is low on capacity, and then I am. A closed zone has no
   capacity, unless the service has none in an open one.
6. When most instances fall silent together, I still get the last known list, and it's marked stale. A
   restored list is never called fresh while most of it goes unheard. Both end once a minority has been
   heard for ten minutes. "Most" is of the list as it stands, with all its services and any newcomers.
7. An instance that falls silent on its own stops being offered.
8. However many drains are remembered, a restart leaves room for the instances that were listed. But
   drains can outstay their 12 hours across restarts, and near the limit of 600,000 they can then shut
   instances out.
9. Once a closing is confirmed, I'm not sent to that zone while my service has anything to offer in
   an open one, whatever arrives late or restarts, until a later `OPEN`.
10. Closing a zone never leaves me with nothing, and only moves me if I was offered one of its
    instances.
11. Paging shows each instance that stays listed exactly once, whatever else comes or goes.
12. Asking for more places never takes away an instance that I get with fewer.
13. If my instance hasn't drained, has the right time and keeps sending heartbeats, a predecessor that
    died without draining keeps it out for no longer than that one's 10 seconds of silence. A restart
    starts those again.
14. While my instance stays listed, even through an outage, a late heartbeat never undoes its newer one,
    in one run of the directory with the clocks right.
15. If my request begins with a command and a valid tag, no byte after them costs me my reply, as long
    as it has at most 508.

In rules 2 and 6, a `CLOSE`, an `OPEN` or a `GONE` counts as a change to the instances that it affects.
In rules 2, 6 and 10, a lookup with another `enough` or `places` is another lookup.

## Other rules
**Requests**
- A datagram gets no reply if it's over 508 bytes, doesn't begin with a command and a valid tag, or
  comes from a network that isn't allowed.
- An address is shown in one spelling, with an IPv4-mapped one as IPv4.
- Port 0 is malformed, and so is a heartbeat's `sent` that's before its `started`.
- An `after` that couldn't be a service's name, an instance's address or a zone's name is malformed.
- A caller is known by the name that it gives, and not by its address.
- A service that nobody has announced gets an empty list, and not an error.
- A drain is for one service, so a process that offers two drains each.
- When 1,000 lookups are waiting, more are dropped with no reply. Announcements don't wait behind them.

**Time**
- A stale list still takes in new instances, and leaves out those that drain. If that empties it, it
  stays stale until an instance is heard.
- If the directory itself is paused, that counts as a mass silence, even if some heartbeats were
  waiting for it.
- An opened zone's 12 hours start again at each accepted `OPEN` and each restart, but not at a refusal.

**The disk**
- While there's a list, the date is saved once a minute. A list is too old 61 minutes after its last
  save, so a start that can't listen counts as downtime.
- Once the server has started, only the `OK` of a drain, a `CLOSE` or an `OPEN` waits for the disk, even
  if that has hung.
- Every listed instance can wait for its drain's `OK` at once. But while 10,000 other drains, such as
  repeats, are waiting for the disk, a drain gets `unsaved`. It's saved later all the same. A `CLOSE`
  or an `OPEN` counts as one of those other drains.
- If the list's discard or its last changes can't be saved, the directory still starts or stops as
  usual, and logs that it couldn't save.

**The command**
- An empty `--allow` or `--operators` is a bad option.
- The exit code is 2 for a bad option, 3 if the data is in use, 4 if it's damaged, and 1 for any other
  failure.
