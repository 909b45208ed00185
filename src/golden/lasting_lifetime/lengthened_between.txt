Rehearsed 14d12h with seed 1: 0 lookups at 100 resolvers.

Your timetable
==============

3d       move ns.xx A to 192.0.2.2
3d1h10m  retire 192.0.2.1
5d       lengthen the lifetime of ns.xx A to 3d
5d       lengthen the lifetime of ns.xx AAAA to 3d
10d      move ns.xx AAAA to 2001:db8::2
12d10m   retire 2001:db8::1

UNSAFE: 192.0.2.1 is retired 1d23h too early. It's safe from 5d10m.
UNSAFE: 2001:db8::1 is retired 1d too early. It's safe from 13d10m.

Lookups answered             0
Failed at a retired address  0
Failed for want of a reply   0
Retries                      0
Visits to retired addresses  0

Queries a second (█ average, ░ busiest second)
        8 ┤
        7 ┤
        6 ┤
        5 ┤
        4 ┤
        3 ┤
        2 ┤
        1 ┤
        0 └┬───────────┬───────────┬───────────┬───────────┬─────────
           0s          3d          6d          9d          12d
                       *       L                   M       R
           S shorten, M move, L lengthen, R retire, * several

Resolver group  Lookups  Queries  Failed
g                     0        0       0

Server  Update delay  Capacity/s  Peak/s  Dropped
s                10m         any       0        0

Safe timetables compared
========================

  Lifetimes      Last retired  Queries  Peak/s  Dropped  Failed
  not shortened        12d10m        0       0        0       0
  as timetabled        13d10m        0       0        0       0
* cut to 1h            12d10m        0       0        0       0

* is the proposal. Failed lookups count first, then delay to the retirements,
  and then queries.

Proposal
========

Lookups answered             0
Failed at a retired address  0
Failed for want of a reply   0
Retries                      0
Visits to retired addresses  0

Queries a second (█ average, ░ busiest second)
        8 ┤
        7 ┤
        6 ┤
        5 ┤
        4 ┤
        3 ┤
        2 ┤
        1 ┤
        0 └┬───────────┬───────────┬───────────┬───────────┬─────────
           0s          3d          6d          9d          12d
               S       *       L                   *       R
           S shorten, M move, L lengthen, R retire, * several

Resolver group  Lookups  Queries  Failed
g                     0        0       0

Server  Update delay  Capacity/s  Peak/s  Dropped
s                10m         any       0        0

1d1h     shorten the lifetime of ns.xx A to 1h
3d       move ns.xx A to 192.0.2.2
3d1h10m  lengthen the lifetime of ns.xx A to 2d
3d1h10m  retire 192.0.2.1
5d       lengthen the lifetime of ns.xx A to 3d
10d      move ns.xx AAAA to 2001:db8::2
10d      lengthen the lifetime of ns.xx AAAA to 3d
12d10m   retire 2001:db8::1
