# Notes

## Open questions
- **Does a move change where resolvers send their own queries?** The spec speaks of visitors who
  are sent to retired addresses, so a record is taken to be where visitors go. The registry's
  servers hand out the records, and can be reached throughout. So a copy of a name server's address
  in the root zone isn't rehearsed, and it could outlast a retirement that's called safe. To allow for
  it, add a server with the root's delay and a group whose `min_lifetime` is the root's lifetime.
  That server then takes a share of the queries, so judge the load without it.
- **May a proposal reschedule a move?** It's taken not to. It only chooses lifetimes and
  retirements, even where a later move would help.
- **How is a surge weighed against a late retirement?** The spec doesn't say. Failed lookups come
  first, then keeping to the timetable's retirements, and then the number of queries. By default one
  failure in one seed's sample outweighs any delay.
- **May a name have several addresses of one kind?** A second A or AAAA record is refused, though DNS
  allows it. Giving each its own name keeps the retirements right, but splits up the queries.
- **How large a zone must fit?** Memory grows with resolvers times records (see README.md), so a whole
  country's zone doesn't. Keeping only the copies that exist would take less, and be slower.

## Rules that must always hold
1. Shortening a record's lifetime never affects copies already handed out.
2. Each simulated lookup ends exactly once, as answered or failed.
3. A proposed retirement comes after the last possible expiry under the declared resolver habits,
   in whole seconds. So if we follow the proposal, no visitor is sent to a retired address.
4. We aren't told to keep an old address longer than those habits require, or to retire one that a
   record still ends up at.
5. A proposal leaves our moves as we timetabled them.
6. The same scenario and seed give the same report, and all timetables face the same lookups.
7. A proposal leaves every record with the lifetime that our timetable leaves it with, or else tells us
   that it doesn't.
8. No lifetime is cut for an address that would go on time without that, and such an address is still
   on time in every "cut to" timetable.

## Other rules
- A copy that's handed out in second t with lifetime L is fresh until t + L - 1, and expires at t + L,
  or `serve_stale` later. The proposed retirement is the second after the last such expiry.
- A group counts toward retirements even if it has no traffic, and a server even if its capacity is 0.
- Traffic is steady, with no daily rhythm. Caches start as if it had been running for a long time.
- Each query goes to a server that's chosen at random, so a resolver can get an old answer after a new one.
- A new address works from the start. A retired one never comes back.
- A failed lookup is counted under the cause of its last attempt, in the second of that attempt.
- Lookups that are being retried at the end are followed until they end. The tables count those retries.
  The charts stop at the end, and say how much they leave out.
- A timetable may be in any order. Two moves or two lifetimes for one record in one second are refused,
  as is retiring an address twice, or one that no record ever has.
- A step that sets an address or a lifetime to what it already is isn't listed, and has no effect.
- Names ignore ASCII case and a final dot. An IPv4 address in IPv6 form, as in `::ffff:192.0.2.1`, is refused.
- A record's lasting lifetime is the one that your timetable leaves it with. But if that's shorter than
  its first, and was set no later than its last move, it was only preparation, and the first is the lasting one.
- Apart from "as timetabled", a safe timetable drops your other lifetime changes for a record that moves.
  It takes its lasting lifetime at the latest of the second that you timetabled, its last move, and the end
  of its last shortening, where it takes the place of restoring. Records that don't move keep your changes.
- Each record that the proposal leaves with another lifetime than yours gets a line, in the file's order,
  after the "Keep" and "Don't retire" lines.
- A lifetime is shortened at the last second that doesn't put off a retirement, or at the start if
  that has passed. The first lifetime is restored when the old address is retired. It's left alone if
  shortening it would bring no retirement forward: the declared habits undo it, the move is in the first
  second, or the old address stays in service or is held up by a later move.
- An address is on time if your timetable retires it, and "not shortened" retires it in that second or
  sooner. Nothing is shortened for it, and it's still retired as soon as that's safe. Any other address is
  made to go as soon as the short lifetime allows, even if that's well before you timetabled it.
- Delay is the total time that addresses stay past your retirements. For an old address that you never
  retire, it counts from the start, so the quickest timetable wins.
- Safe timetables that come to the same steps are compared once, under the gentlest one's name.
- With no `duration`, a rehearsal lasts a tenth longer than the slowest timetable takes to settle, at
  least an hour, and a whole number of chart columns.
- A `duration` can cut the charts' last column short. Its load is averaged over its own seconds, and its
  failures are just those of its own seconds.
- Bars round up, so that one failure is still visible. A timetable with no failures has no chart of them.
