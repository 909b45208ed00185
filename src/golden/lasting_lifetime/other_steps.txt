Rehearsed 12d6h with seed 1: 0 lookups at 100 resolvers.

Your timetable
==============

1d  move ns.xx A to 192.0.2.2
2d  move ns.xx AAAA to 2001:db8::2
5d  shorten the lifetime of ns.xx A to 6h
5d  shorten the lifetime of ns.xx AAAA to 6h
9d  move www.xx A to 192.0.2.12

192.0.2.1 is never retired. It could go at 3d10m.
2001:db8::1 is never retired. It could go at 4d10m.
192.0.2.11 is never retired. It could go at 11d10m.

Lookups answered             0
Failed at a retired address  0
Failed for want of a reply   0
Retries                      0
Visits to retired addresses  0

Queries a second (█ average, ░ busiest second)
        8 ┤
        7 ┤
        6 ┤
        5 ┤
        4 ┤
        3 ┤
        2 ┤
        1 ┤
        0 └┬───────────┬───────────┬───────────┬───────────┬
           0s          3d          6d          9d          12d
               M   M           S               M
           S shorten, M move, L lengthen, R retire, * several

Resolver group  Lookups  Queries  Failed
g                     0        0       0

Server  Update delay  Capacity/s  Peak/s  Dropped
s                10m         any       0        0

Safe timetables compared
========================

  Lifetimes      Last retired  Queries  Peak/s  Dropped  Failed
  not shortened        11d10m        0       0        0       0
* cut to 1h           9d1h10m        0       0        0       0

* is the proposal. Failed lookups count first, then delay to the retirements,
  and then queries.

Proposal
========

Lookups answered             0
Failed at a retired address  0
Failed for want of a reply   0
Retries                      0
Visits to retired addresses  0

Queries a second (█ average, ░ busiest second)
        8 ┤
        7 ┤
        6 ┤
        5 ┤
        4 ┤
        3 ┤
        2 ┤
        1 ┤
        0 └┬───────────┬───────────┬───────────┬───────────┬
           0s          3d          6d          9d          12d
           S   M   *           S       S       *
           S shorten, M move, L lengthen, R retire, * several

Resolver group  Lookups  Queries  Failed
g                     0        0       0

Server  Update delay  Capacity/s  Peak/s  Dropped
s                10m         any       0        0

0s       shorten the lifetime of ns.xx A to 1h
1h       shorten the lifetime of ns.xx AAAA to 1h
1d       move ns.xx A to 192.0.2.2
2d       move ns.xx AAAA to 2001:db8::2
2d10m    lengthen the lifetime of ns.xx A to 2d
2d10m    retire 192.0.2.1
2d1h10m  lengthen the lifetime of ns.xx AAAA to 2d
2d1h10m  retire 2001:db8::1
5d       shorten the lifetime of ns.xx A to 6h
5d       shorten the lifetime of ns.xx AAAA to 6h
7d1h     shorten the lifetime of www.xx A to 1h
9d       move www.xx A to 192.0.2.12
9d1h10m  lengthen the lifetime of www.xx A to 2d
9d1h10m  retire 192.0.2.11
