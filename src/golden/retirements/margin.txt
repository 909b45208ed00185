Rehearsed 33d12h with seed 1: 0 lookups at 100 resolvers.

Your timetable
==============

3d   move ns.xx A to 192.0.2.2
30d  retire 192.0.2.1

192.0.2.1 is retired safely, with 24d23h50m to spare.

Lookups answered             0
Failed at a retired address  0
Failed for want of a reply   0
Retries                      0
Visits to retired addresses  0

Queries a second (█ average, ░ busiest second)
        8 ┤
        7 ┤
        6 ┤
        5 ┤
        4 ┤
        3 ┤
        2 ┤
        1 ┤
        0 └┬───────────┬───────────┬───────────┬───────────┬───────────┬──────
           0s          6d          12d         18d         24d         30d
                 M                                                     R
           S shorten, M move, L lengthen, R retire, * several

Resolver group  Lookups  Queries  Failed
g                     0        0       0

Server  Update delay  Capacity/s  Peak/s  Dropped
s                10m         any       0        0

Safe timetables compared
========================

  Lifetimes      Last retired  Queries  Peak/s  Dropped  Failed
* not shortened         5d10m        0       0        0       0

* is the proposal. Failed lookups count first, then delay to the retirements,
  and then queries.

Proposal
========

Lookups answered             0
Failed at a retired address  0
Failed for want of a reply   0
Retries                      0
Visits to retired addresses  0

Queries a second (█ average, ░ busiest second)
        8 ┤
        7 ┤
        6 ┤
        5 ┤
        4 ┤
        3 ┤
        2 ┤
        1 ┤
        0 └┬───────────┬───────────┬───────────┬───────────┬───────────┬──────
           0s          6d          12d         18d         24d         30d
                 M   R
           S shorten, M move, L lengthen, R retire, * several

Resolver group  Lookups  Queries  Failed
g                     0        0       0

Server  Update delay  Capacity/s  Peak/s  Dropped
s                10m         any       0        0

3d     move ns.xx A to 192.0.2.2
5d10m  retire 192.0.2.1

192.0.2.1 goes 24d23h50m sooner than you timetabled. It's safe to keep it longer.
