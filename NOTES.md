# Notes

## Open questions
None.

## Rules that must always hold
1. Shortening a record's lifetime never affects copies already handed out.
2. Each simulated lookup ends exactly once, as answered or failed.
3. A proposed retirement comes after the last possible expiry under the declared resolver habits,
   in whole seconds, the parent's copies included. So if we follow the proposal, no visitor is sent to a
   retired address.
4. We aren't told to keep an old address longer than it takes to reach the first multiple of `round_to`
   that those habits allow, or to retire one that a record still ends up at.
5. A proposal leaves our moves as we timetabled them.
6. The same scenario and seed give the same report, and all timetables face the same lookups.
7. A proposal leaves every record with the lifetime that our timetable leaves it with, or else tells us
   that it doesn't.
8. No lifetime is cut for an address that would go on time without that, and such an address is still
   on time in every "cut to" timetable. Both go by the rounded retirements.
9. A proposal leaves the parent with the address that each of its records ends up at.
10. Every proposed step falls on a multiple of `round_to`, or in the second of one of our own steps.
11. Apart from "as timetabled", no safe timetable keeps our preparation for a move on either of that name's
    records. README.md says what's taken for preparation.
12. Whenever the proposal retires an address in another second than we do, a line says so.
13. A proposal never leaves a lifetime that's taken for preparation without telling us.
14. Apart from "as timetabled", no safe timetable leaves a record with a lifetime below its first, unless we
    set that after every move of its name.

## Other rules
- A record is where visitors go. The registry's servers hand out the records, and can be reached throughout.
- A proposal only chooses lifetimes and retirements, and adds any update that the parent lacks. It never
  reschedules a move or an update, even where that would help.
- Failed lookups beyond those tolerated outrank any delay, even if it's one failure in one seed's sample.
- A copy that's handed out in second t with lifetime L is fresh until t + L - 1, and expires at t + L,
  or `serve_stale` later. The proposed retirement is the first multiple of `round_to` after the last such
  expiry.
- A group counts toward retirements even if it has no traffic, and a server even if its capacity is 0.
  Its `serve_stale` counts for the parent's copies too, though the rehearsed parent drops no query.
- Traffic is steady, with no daily rhythm. Caches start as if it had been running for a long time.
- Each query to our servers goes to one that's chosen at random, so a resolver can get an old answer after
  a new one. A query to the parent is always answered, and counts in no chart, column or choice.
- A new address works from the start. A retired one never comes back.
- A failed lookup is counted under the cause of its last attempt, in the second of that attempt.
- Lookups that are being retried at the end are followed until they end. The tables count those retries.
  The charts stop at the end, and say how much they leave out.
- A timetable may be in any order. Two moves or two lifetimes for one record in one second are refused,
  as is retiring an address twice, or one that no record ever has. Two updates in one second count once.
- A step that sets an address or a lifetime to what it already is isn't listed, and has no effect. The
  same goes for an update that sends what was last sent, or what the parent started with if nothing was.
- In one second, the order is shortenings, moves, updates of the parent, lengthenings and retirements.
- A parent's `names` may have repeats, but can't be empty or have a name with no record. An update of a name
  that it doesn't hold is refused. With no parent, so is any update, and `"asks_parent": true`.
- If the parent ends up with an address that no record ends up at, the verdict says that it's left with it,
  and is "UNSAFE" if that address is retired.
- Names ignore ASCII case and a final dot. An IPv4 address in IPv6 form, as in `::ffff:192.0.2.1`, is refused.
- A record that moves takes its lasting lifetime at the latest of the second that you timetabled for it, its
  own last move, and the end of its last shortening. In that last second, it takes the place of restoring. So
  a lengthening before a move may be put off, and no closing line says so. It doesn't wait for a move of its
  name's other record.
- The closing lines begin with the "Keep", "Don't retire" and "sooner" lines, in the verdicts' order. An
  address that you never retire gets none of those. Those about the lifetimes that records end with follow, in
  the file's order. Then comes a line for each update that the proposal adds, in that order too. Last, in the
  verdicts' order, is one for each address that it retires at the first multiple of `round_to` after the last
  possible expiry of a parent's copy, even if our own copies rule out an earlier one too. That line gives the
  very second after that expiry.
- An address that's on time (see README.md) is still retired at the first safe multiple. Any other is made to
  go at the first that the short lifetime allows, even if that's well before you timetabled it. So a safe
  retirement of yours that's off a multiple may cause a cut.
- A lifetime is shortened at the last multiple of `round_to` that doesn't put off such a retirement. If
  that's before the record takes the old address, it's shortened in the second of that move, or at the start.
  The first lifetime is restored when the old address is retired. It's left alone if shortening it would bring
  no retirement forward: the declared habits or the rounding undo it, the move is in the first second, or the
  old address stays in service or is held up by a later move or by the parent's copies.
- Delay is the total time that addresses stay past your retirements. For an old address that you never
  retire, it counts from the start, so the quickest timetable wins.
- Safe timetables that come to the same steps are compared once, under the gentlest one's name.
- With no `duration`, a rehearsal lasts a tenth longer than the slowest timetable takes to settle, at
  least an hour, and a whole number of chart columns. An update has settled once the parent's older copies
  have expired.
- A `duration` can cut the charts' last column short. Its load is averaged over its own seconds, and its
  failures are just those of its own seconds.
- Bars round up, so that one failure is still visible. A timetable with no failures has no chart of them.
