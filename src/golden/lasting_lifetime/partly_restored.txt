Rehearsed 6d15h with seed 1: 0 lookups at 100 resolvers.

Your timetable
==============

1d        shorten the lifetime of ns.xx A to 30s
3d        move ns.xx A to 192.0.2.2
3d10m30s  retire 192.0.2.1
4d        lengthen the lifetime of ns.xx A to 1h

192.0.2.1 is retired safely, with 0s to spare.

Lookups answered             0
Failed at a retired address  0
Failed for want of a reply   0
Retries                      0
Visits to retired addresses  0

Queries a second (█ average, ░ busiest second)
        8 ┤
        7 ┤
        6 ┤
        5 ┤
        4 ┤
        3 ┤
        2 ┤
        1 ┤
        0 └┬───────────┬───────────┬───────────┬───────────┬────
           0s          1d12h       3d          4d12h       6d
                   S               *       L
           S shorten, M move, L lengthen, R retire, * several

Resolver group  Lookups  Queries  Failed
g                     0        0       0

Server  Update delay  Capacity/s  Peak/s  Dropped
s                10m         any       0        0

Safe timetables compared
========================

  Lifetimes      Last retired  Queries  Peak/s  Dropped  Failed
  not shortened         5d10m        0       0        0       0
* as timetabled      3d10m30s        0       0        0       0
  cut to 1h           3d1h10m        0       0        0       0

* is the proposal. Failed lookups count first, then delay to the retirements,
  and then queries.

Proposal
========

Lookups answered             0
Failed at a retired address  0
Failed for want of a reply   0
Retries                      0
Visits to retired addresses  0

Queries a second (█ average, ░ busiest second)
        8 ┤
        7 ┤
        6 ┤
        5 ┤
        4 ┤
        3 ┤
        2 ┤
        1 ┤
        0 └┬───────────┬───────────┬───────────┬───────────┬────
           0s          1d12h       3d          4d12h       6d
                   S               *       L
           S shorten, M move, L lengthen, R retire, * several

Resolver group  Lookups  Queries  Failed
g                     0        0       0

Server  Update delay  Capacity/s  Peak/s  Dropped
s                10m         any       0        0

1d        shorten the lifetime of ns.xx A to 30s
3d        move ns.xx A to 192.0.2.2
3d10m30s  retire 192.0.2.1
4d        lengthen the lifetime of ns.xx A to 1h
