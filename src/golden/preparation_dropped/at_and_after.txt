Rehearsed 13d6h with seed 1: 0 lookups at 100 resolvers.

Your timetable
==============

3d     move ns.xx A to 192.0.2.2
3d     move www.xx A to 192.0.2.12
10d    shorten the lifetime of ns.xx A to 6h
10d    shorten the lifetime of ns.xx AAAA to 6h
10d    move ns.xx AAAA to 2001:db8::2
10d    move www.xx AAAA to 2001:db8::12
10d1s  shorten the lifetime of www.xx A to 6h
10d1s  shorten the lifetime of www.xx AAAA to 6h

192.0.2.1 is never retired. It could go at 5d10m.
2001:db8::1 is never retired. It could go at 12d10m.
192.0.2.11 is never retired. It could go at 5d10m.
2001:db8::11 is never retired. It could go at 12d10m.

Lookups answered             0
Failed at a retired address  0
Failed for want of a reply   0
Retries                      0
Visits to retired addresses  0

Queries a second (█ average, ░ busiest second)
        8 ┤
        7 ┤
        6 ┤
        5 ┤
        4 ┤
        3 ┤
        2 ┤
        1 ┤
        0 └┬───────────┬───────────┬───────────┬───────────┬────
           0s          3d          6d          9d          12d
                       M                           *
           S shorten, M move, L lengthen, R retire, * several

Resolver group  Lookups  Queries  Failed
g                     0        0       0

Server  Update delay  Capacity/s  Peak/s  Dropped
s                10m         any       0        0

Safe timetables compared
========================

  Lifetimes      Last retired  Queries  Peak/s  Dropped  Failed
  not shortened        12d10m        0       0        0       0
  as timetabled        12d10m        0       0        0       0
* cut to 1h          10d1h10m        0       0        0       0

* is the proposal. Failed lookups count first, then delay to the retirements,
  and then queries.

Proposal
========

Lookups answered             0
Failed at a retired address  0
Failed for want of a reply   0
Retries                      0
Visits to retired addresses  0

Queries a second (█ average, ░ busiest second)
        8 ┤
        7 ┤
        6 ┤
        5 ┤
        4 ┤
        3 ┤
        2 ┤
        1 ┤
        0 └┬───────────┬───────────┬───────────┬───────────┬────
           0s          3d          6d          9d          12d
               S       *                   S       *
           S shorten, M move, L lengthen, R retire, * several

Resolver group  Lookups  Queries  Failed
g                     0        0       0

Server  Update delay  Capacity/s  Peak/s  Dropped
s                10m         any       0        0

1d1h      shorten the lifetime of ns.xx A to 1h
1d1h      shorten the lifetime of www.xx A to 1h
3d        move ns.xx A to 192.0.2.2
3d        move www.xx A to 192.0.2.12
3d1h10m   lengthen the lifetime of ns.xx A to 2d
3d1h10m   lengthen the lifetime of www.xx A to 2d
3d1h10m   retire 192.0.2.1
3d1h10m   retire 192.0.2.11
8d1h      shorten the lifetime of ns.xx AAAA to 1h
8d1h      shorten the lifetime of www.xx AAAA to 1h
10d       move ns.xx AAAA to 2001:db8::2
10d       move www.xx AAAA to 2001:db8::12
10d1s     shorten the lifetime of www.xx A to 6h
10d1h10m  lengthen the lifetime of ns.xx AAAA to 2d
10d1h10m  lengthen the lifetime of www.xx AAAA to 6h
10d1h10m  retire 2001:db8::1
10d1h10m  retire 2001:db8::11

ns.xx A ends with a lifetime of 2d, not the 6h that you timetabled.
ns.xx AAAA ends with a lifetime of 2d, not the 6h that you timetabled.
