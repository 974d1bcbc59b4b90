# Notes

## Questions about the spec
One is open:
- **Should an instance that was saved at the broadcast address be restored?** It isn't, and rule 9 counts
  that as a change to it. If it were, a stale list could offer it for good, it couldn't drain, and a page
  that ended at it would have a malformed `after` (rule 14). The alternative is to list it until it's
  dropped for silence, so that the upgrade itself moves nobody.

The owner has settled the rest, and README.md gives the limits that 2, 6 to 9, 11 and 12 set.
1. **Most of which instances?** Those of all services together, since the directory suspects *its
   own* network. If one small service dies while the others are heard, it's dropped.
2. **How long is a silence distrusted?** For as long as nobody is heard. If a minority is heard for
   ten minutes, the silence is believed, or a real loss would be served forever.
3. **When is local capacity low?** Only a service's users know its unit, so each lookup gives the
   amount that counts as enough.
4. **May a drained address come back?** Yes, as a new instance, which is one that started later.
5. **Should the last known list outlast a restart?** Yes.
6. **May instances' clocks go backward?** They're assumed not to.
7. **Does a refused drain count as announced?** No, so an instance repeats its drain until it gets
   `OK`.
8. **May drains outstay their 12 hours?** Yes, across restarts. Near the limit of 600,000 they can
   then shut instances out, which is an exception to rule 8.
9. **Should callers be kept from crowding each other out?** No, they all share one line of lookups.
10. **Do newcomers count toward "most" of a restored list?** Yes. "Most" is always of the list as it
    stands.
11. **Can an `OPEN` undo a `CLOSE` from the far future?** No.
12. **What does a caller get when its `places` don't fit one packet?** The answer for fewer places. The
    508 bytes stay.

## Rules that must always hold
1. Once my instance's drain has been accepted, nobody is sent to it, however late an older
   heartbeat arrives.
2. I get the same instances each time that I ask, for as long as the instances are unchanged.
3. No instance appears twice in a reply.
4. Every reply fits one packet.
5. I'm only sent to another zone when mine is low on capacity, and then I am.
6. When most instances fall silent together, I still get the last known list, and it's marked stale.
7. An instance that falls silent on its own stops being offered.
8. However many drains are remembered, a restart leaves room for the instances that were listed.
9. If no instance has changed, I get the same instances after a restart as before it, also in the
   middle of an outage, unless the list is too old.
10. Once my drain is confirmed, no restart or crash puts my instance back on offer, even after the
    drain is forgotten.
11. A restored list is never called fresh while most of it goes unheard, until the ten minutes have
    passed.
12. Once a closing is confirmed, I'm not sent to that zone while my service has anything to offer in
    an open one, whatever arrives late or restarts, until a later `OPEN`.
13. Closing a zone never leaves me with nothing, and only moves me if I was offered one of its
    instances.
14. Paging shows each instance that stays listed exactly once, whatever else comes or goes.
15. If I leave `places` out, or give 5, I get exactly the answer that I got before there was such a field.
16. Asking for more places never takes away an instance that I get with fewer.
17. If my instance hasn't drained, has the right time and keeps sending heartbeats, a predecessor that
    died without draining keeps it out for no longer than that one's 10 seconds of silence.
18. While my instance stays listed, even through an outage, a late heartbeat never undoes its newer one,
    in one run of the directory with the clocks right.
19. If my request begins with a command and a valid tag, no byte after them costs me my reply, as long
    as it has at most 508.

In rules 2, 6 and 9, a `CLOSE`, an `OPEN` or a `GONE` counts as a change to the instances that it
affects. In rule 5, a closed zone has no capacity, unless the service has none in an open one. In
rules 2, 6, 9 and 13, a lookup with another `enough` or `places` is another lookup.

## Other rules
- A datagram gets no reply if it's over 508 bytes, doesn't begin with a command and a valid tag, or
  comes from a network that isn't allowed.
- An address is shown in one spelling, with an IPv4-mapped one as IPv4. Port 0, an unspecified or
  multicast address, 255.255.255.255, and a `sent` that's before `started` are malformed.
- A restart starts a predecessor's 10 seconds of silence again, as it does every instance's.
- A caller is known by the name that it gives, and not by its address.
- A service that nobody has announced gets an empty list, and not an error.
- When a zone is low and the others have too few instances, nearby ones fill the spare places.
- A stale list still takes in new instances, and leaves out those that drain. If that empties it, it
  stays stale until an instance is heard.
- If the directory itself is paused, that counts as a mass silence, even if some heartbeats were
  waiting for it.
- A caller keeps its subset through an upgrade, so the hash and the weights never change.
- A drain is for one service, so a process that offers two drains each.
- While there's a list, the date is saved once a minute. A list is too old 61 minutes after its last
  save, so a start that can't listen, or a disk fault that lasts until the stop, counts as downtime.
- Once the server has started, only the `OK` of a drain, a `CLOSE` or an `OPEN` waits for the disk, even
  if that has hung.
- Every listed instance can wait for its drain's `OK` at once. But while 10,000 other drains, such as
  repeats, are waiting for the disk, a drain gets `unsaved`. It's saved later all the same. A `CLOSE`
  or an `OPEN` counts as one of those other drains.
- If the list's discard or its last changes can't be saved, the directory still starts or stops as
  usual, and logs that it couldn't save.
- When 1,000 lookups are waiting, more are dropped with no reply. Announcements don't wait behind them.
- An opened zone's 12 hours start again at each accepted `OPEN` and each restart, but not at a refusal.
- An `after` that couldn't be a service's name, an instance's address or a zone's name is malformed.
- An empty `--operators` is a bad option, as an empty `--allow` is.
- The exit code is 2 for a bad option, 3 if the data is in use, 4 if it's damaged, and 1 for any other
  failure.
