Rehearsed 33d12h with seed 1: 0 lookups at 100 resolvers.

Your timetable
==============

3d       move ns.xx A to 192.0.2.2
3d       move ns.xx AAAA to 2001:db8::2
3d       move other.xx A to 192.0.2.8
3d       retire 2001:db8::1
3d1h10m  retire 192.0.2.9
30d      retire 192.0.2.1

192.0.2.1 is retired safely, with 24d23h50m to spare.
UNSAFE: 2001:db8::1 is retired 2d10m too early. It's safe from 5d10m.
UNSAFE: 192.0.2.9 is retired 1d23h too early. It's safe from 5d10m.

Lookups answered             0
Failed at a retired address  0
Failed for want of a reply   0
Retries                      0
Visits to retired addresses  0

Queries a second (█ average, ░ busiest second)
        8 ┤
        7 ┤
        6 ┤
        5 ┤
        4 ┤
        3 ┤
        2 ┤
        1 ┤
        0 └┬───────────┬───────────┬───────────┬───────────┬───────────┬──────
           0s          6d          12d         18d         24d         30d
                 *                                                     R
           S shorten, M move, L lengthen, R retire, * several

Resolver group  Lookups  Queries  Failed
g                     0        0       0

Server  Update delay  Capacity/s  Peak/s  Dropped
s                10m         any       0        0

Safe timetables compared
========================

  Lifetimes      Last retired  Queries  Peak/s  Dropped  Failed
  not shortened         5d10m        0       0        0       0
* cut to 1h             5d10m        0       0        0       0

* is the proposal. Failed lookups count first, then delay to the retirements,
  and then queries.

Proposal
========

Lookups answered             0
Failed at a retired address  0
Failed for want of a reply   0
Retries                      0
Visits to retired addresses  0

Queries a second (█ average, ░ busiest second)
        8 ┤
        7 ┤
        6 ┤
        5 ┤
        4 ┤
        3 ┤
        2 ┤
        1 ┤
        0 └┬───────────┬───────────┬───────────┬───────────┬───────────┬──────
           0s          6d          12d         18d         24d         30d
             S   *   R
           S shorten, M move, L lengthen, R retire, * several

Resolver group  Lookups  Queries  Failed
g                     0        0       0

Server  Update delay  Capacity/s  Peak/s  Dropped
s                10m         any       0        0

1d1h     shorten the lifetime of ns.xx AAAA to 1h
1d1h     shorten the lifetime of other.xx A to 1h
3d       move ns.xx A to 192.0.2.2
3d       move ns.xx AAAA to 2001:db8::2
3d       move other.xx A to 192.0.2.8
3d1h10m  lengthen the lifetime of ns.xx AAAA to 2d
3d1h10m  lengthen the lifetime of other.xx A to 2d
3d1h10m  retire 2001:db8::1
3d1h10m  retire 192.0.2.9
5d10m    retire 192.0.2.1

192.0.2.1 goes 24d23h50m sooner than you timetabled. It's safe to keep it longer.
Keep 2001:db8::1 for 1h10m longer than you timetabled.
