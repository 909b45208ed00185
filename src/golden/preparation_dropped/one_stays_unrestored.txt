Rehearsed 5d14h with seed 1: 0 lookups at 100 resolvers.

Your timetable
==============

2d    shorten the lifetime of ns.xx A to 1m
2d    shorten the lifetime of ns.xx AAAA to 1m
2d    shorten the lifetime of other.xx A to 1m
3d    move ns.xx A to 192.0.2.2
3d4h  retire 192.0.2.1

UNSAFE: 192.0.2.1 is retired 20h10m too early. It's safe from 4d10m.

Lookups answered             0
Failed at a retired address  0
Failed for want of a reply   0
Retries                      0
Visits to retired addresses  0

Queries a second (█ average, ░ busiest second)
        8 ┤
        7 ┤
        6 ┤
        5 ┤
        4 ┤
        3 ┤
        2 ┤
        1 ┤
        0 └┬───────────┬───────────┬───────────┬───────────┬───────────┬──────
           0s          1d          2d          3d          4d          5d
                                   S           M R
           S shorten, M move, L lengthen, R retire, * several

Resolver group  Lookups  Queries  Failed
g                     0        0       0

Server  Update delay  Capacity/s  Peak/s  Dropped
s                10m         any       0        0

Safe timetables compared
========================

  Lifetimes      Last retired  Queries  Peak/s  Dropped  Failed
  not shortened         5d10m        0       0        0       0
  as timetabled         4d10m        0       0        0       0
* cut to 1h           3d1h10m        0       0        0       0

* is the proposal. Failed lookups count first, then delay to the retirements,
  and then queries.

Proposal
========

Lookups answered             0
Failed at a retired address  0
Failed for want of a reply   0
Retries                      0
Visits to retired addresses  0

Queries a second (█ average, ░ busiest second)
        8 ┤
        7 ┤
        6 ┤
        5 ┤
        4 ┤
        3 ┤
        2 ┤
        1 ┤
        0 └┬───────────┬───────────┬───────────┬───────────┬───────────┬──────
           0s          1d          2d          3d          4d          5d
                       S           S           *
           S shorten, M move, L lengthen, R retire, * several

Resolver group  Lookups  Queries  Failed
g                     0        0       0

Server  Update delay  Capacity/s  Peak/s  Dropped
s                10m         any       0        0

1d1h     shorten the lifetime of ns.xx A to 1h
2d       shorten the lifetime of other.xx A to 1m
3d       move ns.xx A to 192.0.2.2
3d1h10m  lengthen the lifetime of ns.xx A to 2d
3d1h10m  retire 192.0.2.1

192.0.2.1 goes 2h50m sooner than you timetabled. It's safe to keep it longer.
ns.xx A ends with a lifetime of 2d, not the 1m that you timetabled.
ns.xx AAAA ends with a lifetime of 2d, not the 1m that you timetabled.
