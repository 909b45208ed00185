Rehearsed 3d14h with seed 1: 0 lookups at 100 resolvers.

Your timetable
==============

2d    move ns1.nic.xx A to 198.51.100.1
2d6h  move ns1.nic.xx A to 192.0.2.1
2d8h  retire 198.51.100.1
3d    retire 192.0.2.1

UNSAFE: 192.0.2.1 is retired, but a record ends up at it.
UNSAFE: 198.51.100.1 is retired 22h10m too early. It's safe from 3d6h10m.

Lookups answered             0
Failed at a retired address  0
Failed for want of a reply   0
Retries                      0
Visits to retired addresses  0

Queries a second (█ average, ░ busiest second)
        8 ┤
        7 ┤
        6 ┤
        5 ┤
        4 ┤
        3 ┤
        2 ┤
        1 ┤
        0 └┬───────────┬───────────┬───────────┬──────
           0s          1d          2d          3d
                                   M  MR       R
           S shorten, M move, L lengthen, R retire, * several

Resolver group  Lookups  Queries  Failed
ISPs                  0        0       0

Server   Update delay  Capacity/s  Peak/s  Dropped
capital            5s         any       0        0
island            10m         any       0        0

Safe timetables compared
========================

  Lifetimes      Last retired  Queries  Peak/s  Dropped  Failed
  not shortened       3d6h10m        0       0        0       0
* cut to 1h           2d7h10m        0       0        0       0

* is the proposal. Failed lookups count first, then delay to the retirements,
  and then queries.

Proposal
========

Lookups answered             0
Failed at a retired address  0
Failed for want of a reply   0
Retries                      0
Visits to retired addresses  0

Queries a second (█ average, ░ busiest second)
        8 ┤
        7 ┤
        6 ┤
        5 ┤
        4 ┤
        3 ┤
        2 ┤
        1 ┤
        0 └┬───────────┬───────────┬───────────┬──────
           0s          1d          2d          3d
                                   *  *
           S shorten, M move, L lengthen, R retire, * several

Resolver group  Lookups  Queries  Failed
ISPs                  0        0       0

Server   Update delay  Capacity/s  Peak/s  Dropped
capital            5s         any       0        0
island            10m         any       0        0

2d       shorten the lifetime of ns1.nic.xx A to 1h
2d       move ns1.nic.xx A to 198.51.100.1
2d6h     move ns1.nic.xx A to 192.0.2.1
2d7h10m  lengthen the lifetime of ns1.nic.xx A to 1d
2d7h10m  retire 198.51.100.1

Don't retire 192.0.2.1, since a record ends up at it.
198.51.100.1 goes 50m sooner than you timetabled. It's safe to keep it longer.
