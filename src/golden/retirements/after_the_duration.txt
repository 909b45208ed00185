Rehearsed 2d1h with seed 1: 0 lookups at 120 resolvers.
The duration ends before every change has settled, so a surge may be missed.

Your timetable
==============

2d  move ns1.nic.xx A to 198.51.100.1

192.0.2.1 is never retired. It could go at 3d40m.

Lookups answered             0
Failed at a retired address  0
Failed for want of a reply   0
Retries                      0
Visits to retired addresses  0

Queries a second (█ average, ░ busiest second)
        8 ┤
        7 ┤
        6 ┤
        5 ┤
        4 ┤
        3 ┤
        2 ┤
        1 ┤
        0 └┬───────────┬───────────┬───────────┬───────────┬
           0s          12h         1d          1d12h       2d
                                                           M
           S shorten, M move, L lengthen, R retire, * several

Resolver group  Lookups  Queries  Failed
ISPs                  0        0       0
old routers           0        0       0

Server   Update delay  Capacity/s  Peak/s  Dropped
capital            5s         any       0        0
island            10m         any       0        0

Safe timetables compared
========================

  Lifetimes      Last retired  Queries  Peak/s  Dropped  Failed
  not shortened         3d40m        0       0        0       0
* cut to 1h           2d2h40m        0       0        0       0
  cut to 5m           2d2h40m        0       0        0       0

* is the proposal. Failed lookups count first, then delay to the retirements,
  and then queries.

Proposal
========

Lookups answered             0
Failed at a retired address  0
Failed for want of a reply   0
Retries                      0
Visits to retired addresses  0

Queries a second (█ average, ░ busiest second)
        8 ┤
        7 ┤
        6 ┤
        5 ┤
        4 ┤
        3 ┤
        2 ┤
        1 ┤
        0 └┬───────────┬───────────┬───────────┬───────────┬
           0s          12h         1d          1d12h       2d
                                     S                     M
           S shorten, M move, L lengthen, R retire, * several

Resolver group  Lookups  Queries  Failed
ISPs                  0        0       0
old routers           0        0       0

Server   Update delay  Capacity/s  Peak/s  Dropped
capital            5s         any       0        0
island            10m         any       0        0

1d2h     shorten the lifetime of ns1.nic.xx A to 1h
2d       move ns1.nic.xx A to 198.51.100.1
2d2h40m  lengthen the lifetime of ns1.nic.xx A to 1d
2d2h40m  retire 192.0.2.1
