Rehearsed 13d6h with seed 1: 0 lookups at 100 resolvers.

Your timetable
==============

2d     shorten the lifetime of ns.xx A to 1m
2d     shorten the lifetime of ns.xx AAAA to 1m
3d     move ns.xx A to 192.0.2.2
3d4h   retire 192.0.2.1
4d     lengthen the lifetime of ns.xx A to 2d
4d     lengthen the lifetime of ns.xx AAAA to 2d
9d     shorten the lifetime of ns.xx A to 1m
9d     shorten the lifetime of ns.xx AAAA to 1m
10d    move ns.xx AAAA to 2001:db8::2
10d4h  retire 2001:db8::1

UNSAFE: 192.0.2.1 is retired 20h10m too early. It's safe from 4d10m.
UNSAFE: 2001:db8::1 is retired 20h10m too early. It's safe from 11d10m.

Lookups answered             0
Failed at a retired address  0
Failed for want of a reply   0
Retries                      0
Visits to retired addresses  0

Queries a second (█ average, ░ busiest second)
        8 ┤
        7 ┤
        6 ┤
        5 ┤
        4 ┤
        3 ┤
        2 ┤
        1 ┤
        0 └┬───────────┬───────────┬───────────┬───────────┬────
           0s          3d          6d          9d          12d
                   S   *   L                   S   *
           S shorten, M move, L lengthen, R retire, * several

Resolver group  Lookups  Queries  Failed
g                     0        0       0

Server  Update delay  Capacity/s  Peak/s  Dropped
s                10m         any       0        0

Safe timetables compared
========================

  Lifetimes      Last retired  Queries  Peak/s  Dropped  Failed
  not shortened        12d10m        0       0        0       0
  as timetabled        11d10m        0       0        0       0
* cut to 1h          10d1h10m        0       0        0       0

* is the proposal. Failed lookups count first, then delay to the retirements,
  and then queries.

Proposal
========

Lookups answered             0
Failed at a retired address  0
Failed for want of a reply   0
Retries                      0
Visits to retired addresses  0

Queries a second (█ average, ░ busiest second)
        8 ┤
        7 ┤
        6 ┤
        5 ┤
        4 ┤
        3 ┤
        2 ┤
        1 ┤
        0 └┬───────────┬───────────┬───────────┬───────────┬────
           0s          3d          6d          9d          12d
               S       *                   S       *
           S shorten, M move, L lengthen, R retire, * several

Resolver group  Lookups  Queries  Failed
g                     0        0       0

Server  Update delay  Capacity/s  Peak/s  Dropped
s                10m         any       0        0

1d1h      shorten the lifetime of ns.xx A to 1h
3d        move ns.xx A to 192.0.2.2
3d1h10m   lengthen the lifetime of ns.xx A to 2d
3d1h10m   retire 192.0.2.1
8d1h      shorten the lifetime of ns.xx AAAA to 1h
10d       move ns.xx AAAA to 2001:db8::2
10d1h10m  lengthen the lifetime of ns.xx AAAA to 2d
10d1h10m  retire 2001:db8::1

192.0.2.1 goes 2h50m sooner than you timetabled. It's safe to keep it longer.
2001:db8::1 goes 2h50m sooner than you timetabled. It's safe to keep it longer.
ns.xx A ends with a lifetime of 2d, not the 1m that you timetabled.
ns.xx AAAA ends with a lifetime of 2d, not the 1m that you timetabled.
