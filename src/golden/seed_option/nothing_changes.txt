Rehearsed 1h with seed 7: 0 lookups at 100 resolvers.

Your timetable
==============

Nothing changes.

Lookups answered             0
Failed at a retired address  0
Failed for want of a reply   0
Retries                      0
Visits to retired addresses  0

Queries a second (█ average, ░ busiest second)
        8 ┤
        7 ┤
        6 ┤
        5 ┤
        4 ┤
        3 ┤
        2 ┤
        1 ┤
        0 └┬───────────┬───────────┬───────────┬───────────┬───────────
           0s          12m         24m         36m         48m

Resolver group  Lookups  Queries  Failed
ISPs                  0        0       0

Server   Update delay  Capacity/s  Peak/s  Dropped
capital            5s         any       0        0
island            10m         any       0        0

Safe timetables compared
========================

  Lifetimes      Last retired  Queries  Peak/s  Dropped  Failed
* not shortened          none        0       0        0       0

* is the proposal. Failed lookups count first, then delay to the retirements,
  and then queries.

Proposal
========

Lookups answered             0
Failed at a retired address  0
Failed for want of a reply   0
Retries                      0
Visits to retired addresses  0

Queries a second (█ average, ░ busiest second)
        8 ┤
        7 ┤
        6 ┤
        5 ┤
        4 ┤
        3 ┤
        2 ┤
        1 ┤
        0 └┬───────────┬───────────┬───────────┬───────────┬───────────
           0s          12m         24m         36m         48m

Resolver group  Lookups  Queries  Failed
ISPs                  0        0       0

Server   Update delay  Capacity/s  Peak/s  Dropped
capital            5s         any       0        0
island            10m         any       0        0

Nothing changes.
