# Notes

## Open questions about the spec
1. **Most of which instances?** The directory suspects *its own* network, so it counts the instances
   of all services together. If one small service dies while the others are heard, it's dropped.
2. **How long is a silence distrusted?** For as long as nobody is heard. But if a minority is heard
   for ten minutes, the silence is believed, or a real loss would be served forever. It still is,
   marked stale, while the survivors keep falling silent together less than ten minutes apart.
3. **When is local capacity low?** Only a service's users know its unit, so each lookup gives the
   amount that counts as enough.
4. **May a drained address come back?** Yes, as a new instance, which is one that started later.
5. **Should the last known list outlast a restart?** It doesn't. So if only a minority can be heard
   after one, that minority is served as fresh. The alternative is to save the list too.
6. **May instances' clocks go backward?** They're assumed not to. An instance whose clock steps back
   by about 10 seconds or more can be dropped until its next heartbeat. And one whose `started` is
   before its drained predecessor's is refused until it takes a later one. The alternative is an id
   for each instance and a counter for each heartbeat.
7. **Does a refused drain count as announced?** No. After `clock` or `full`, a late heartbeat can list
   the instance once the cause has passed, until the drain is repeated or the instance falls silent.
   The alternative is to remember every drain, with no limit on memory or on its date.
8. **May drains outstay their 12 hours?** They do if the directory restarts more often than that, and
   one whose removal couldn't be saved comes back at the next restart. They take room, so near the
   limit of 600,000 they can shut instances out, which is an exception to rule 8. The alternative is
   to save each drain's date, and trust the directory's clock across restarts.
9. **Should callers be kept from crowding each other out?** They aren't. All share one line of lookups,
   so one that floods it costs the others their replies. The alternative is a share for each address.

## Rules that must always hold
1. Once my instance has said that it's draining, nobody is sent to it, however late an older
   heartbeat arrives.
2. I get the same instances each time that I ask, for as long as the instances are unchanged.
3. No instance appears twice in a reply.
4. Every reply fits one packet.
5. I'm only sent to another zone when mine is low on capacity, and then I am.
6. When most instances fall silent together, I still get the last known list, and it's marked stale.
7. An instance that falls silent on its own stops being offered.
8. However many drains are remembered, a restart leaves room for the instances that were listed.

## Other rules
- A datagram gets no reply if it's over 508 bytes, doesn't begin with a command and a valid tag, or
  comes from a network that isn't allowed.
- An address is shown in one spelling, with an IPv4-mapped one as IPv4. Port 0, an unspecified or
  multicast address, and a `sent` that's before `started` are malformed.
- A caller is known by the name that it gives, and not by its address.
- A service that nobody has announced gets an empty list, and not an error.
- When a zone is low and the others have too few instances, nearby ones fill the spare places.
- A stale list still takes in new instances, and leaves out those that drain. If that empties it, it
  stays stale until an instance is heard.
- If the directory itself is paused, that counts as a mass silence, even if some heartbeats were
  waiting for it.
- A caller keeps its subset through an upgrade, so the hash and the weights never change.
- A drain is for one service, so a process that offers two drains each.
- Only drains are saved. After a restart the list starts empty, and each drain's 12 hours start again.
- Once the server has started, only a drain's `OK` waits for the disk, even if that has hung.
- When 1,000 lookups are waiting, more are dropped with no reply. Announcements don't wait behind them.
- The exit code is 2 for a bad option, 3 if the data is in use, 4 if it's damaged, and 1 for any other
  failure.
