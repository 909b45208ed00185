# Notes

## Open questions
- **Does a move change where resolvers send their own queries?** The spec speaks of visitors who
  are sent to retired addresses, so a record is taken to be where visitors go. The registry's
  servers hand out the records, and can be reached throughout.
- **May a proposal reschedule a move?** It's taken not to. It only chooses lifetimes and
  retirements, even where a later move would help.
- **How is a surge weighed against a late retirement?** The spec doesn't say. Failed lookups come
  first, then keeping to the timetable's retirements, and then the number of queries.

## Rules that must always hold
1. Shortening a record's lifetime never affects copies already handed out.
2. Each simulated lookup ends exactly once, as answered or failed.
3. A proposed retirement comes after the last possible expiry under the declared resolver habits,
   in whole seconds. So if we follow the proposal, no visitor is sent to a retired address.
4. We aren't told to keep an old address longer than those habits require, or to retire one that a
   record still ends up at.
5. A proposal leaves our moves as we timetabled them.
6. The same scenario and seed give the same report, and all timetables face the same lookups.
