# Notes

## Open questions
None.

## Rules that must always hold
README.md explains the terms.

1. Shortening a record's lifetime never affects copies already handed out.
2. Each simulated lookup ends exactly once, as answered or failed.
3. The same scenario and seed give the same report, and all timetables face the same lookups.
4. A proposed retirement comes after the last possible expiry under the declared resolver habits, in whole
   seconds, the parent's copies included. So if we follow the proposal, no visitor is sent to a retired address.
   It comes at the first multiple of `round_to` that those habits allow, and no later. An address that a record
   still ends up at is never retired.
5. Whenever the proposal retires an address in another second than we do, a line says so.
6. A proposal leaves our moves as we timetabled them.
7. A proposal leaves the parent with the address that each of its records ends up at.
8. Every proposed step falls on a multiple of `round_to`, or in the second of one of our own steps.
9. No lifetime is cut for an address that would go on time without that, and such an address is still
   on time in every "cut to" timetable. Both go by the rounded retirements.
10. Apart from "as timetabled", no safe timetable keeps our preparation for a move on either of that name's
    records, or leaves a record with a lifetime below its first unless we set that after every move of its name.
    A proposal tells us whenever it leaves a record with preparation, or with another lifetime than ours.

## Other rules
- A record is where visitors go. The registry's servers hand out the records, and can be reached throughout.
- A copy that's handed out in second t with lifetime L is fresh until t + L - 1, and expires at t + L,
  or `serve_stale` later. Its address is safe to retire from the second after that.
- A group counts toward retirements even if it has no traffic, and a server even if its capacity is 0.
  Its `serve_stale` counts for the parent's copies too, though the rehearsed parent drops no query.
- Traffic is steady, with no daily rhythm. Caches start as if it had been running for a long time.
- Each query to our servers goes to one that's chosen at random, so a resolver can get an old answer after
  a new one.
- A new address works from the start. A retired one never comes back.
- A failed lookup is counted under the cause of its last attempt, in the second of that attempt.
- Lookups that are being retried at the end are followed until they end. The tables count those retries.
  The charts stop at the end, and say how much they leave out.
- A timetable may be in any order. Two moves or two lifetimes for one record in one second are refused,
  as is retiring an address twice, or one that no record ever has. Two updates in one second count once.
- A step that sets an address or a lifetime to what it already is isn't listed. Nor is an update that sends
  what was last sent, or what the parent started with if nothing was. None of them has any effect.
- In one second, the order is shortenings, moves, updates of the parent, lengthenings and retirements.
- A parent's `names` may have repeats, but can't be empty or have a name with no record. An update of a name
  that it doesn't hold is refused. With no parent, so is any update, and `"asks_parent": true`.
- If the parent ends up with an address that no record ends up at, the verdict says that it's left with it,
  and is "UNSAFE" if that address is retired.
- Names ignore ASCII case and a final dot. An IPv4 address in IPv6 form, as in `::ffff:192.0.2.1`, is refused.
- A record that moves takes its lasting lifetime at the latest of the second that you timetabled for it, its
  own last move, and the end of its last shortening. In that last second, it takes the place of restoring. So
  a lengthening before a move may be put off, and no closing line says so. It doesn't wait for a move of its
  name's other record.
- The closing lines begin with the "Keep", "Don't retire" and "sooner" lines, in the verdicts' order. An
  address that you never retire gets none of those. Those about the lifetimes that records end with follow, in
  the file's order. Then come those about added updates, in that order too, and last those about the addresses
  that the parent holds, in the verdicts' order.
- With no `duration`, a rehearsal lasts a tenth longer than the slowest timetable takes to settle, at
  least an hour, and a whole number of chart columns. An update has settled once the parent's older copies
  have expired.
- A `duration` can cut the charts' last column short. Its load is averaged over its own seconds, and its
  failures are just those of its own seconds.
- Bars round up, so that one failure is still visible. A timetable with no failures has no chart of them.
