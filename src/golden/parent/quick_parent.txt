Rehearsed 3d8h with seed 1: 0 lookups at 10 resolvers.

Your timetable
==============

2d    move ns1.nic.xx A to 198.51.100.1
2d    update the parent's ns1.nic.xx A to 198.51.100.1
2d2h  retire 192.0.2.1

UNSAFE: 192.0.2.1 is retired 22h40m too early. It's safe from 3d40m.

Lookups answered             0
Failed at a retired address  0
Failed for want of a reply   0
Retries                      0
Visits to retired addresses  0
Queries to the parent        0

Queries a second (█ average, ░ busiest second)
        8 ┤
        7 ┤
        6 ┤
        5 ┤
        4 ┤
        3 ┤
        2 ┤
        1 ┤
        0 └┬───────────┬───────────┬───────────┬───
           0s          1d          2d          3d
                                   *R
           S shorten, M move, P parent, L lengthen, R retire, * several

Resolver group  Lookups  Queries  Failed
ISPs                  0        0       0

Server   Update delay  Capacity/s  Peak/s  Dropped
capital            5s         any       0        0
island            40m         any       0        0

Safe timetables compared
========================

  Lifetimes      Last retired  Queries  Peak/s  Dropped  Failed
  not shortened         3d40m        0       0        0       0
* cut to 1h           2d1h40m        0       0        0       0

* is the proposal. Failed lookups count first, then delay to the retirements,
  and then queries.

Proposal
========

Lookups answered             0
Failed at a retired address  0
Failed for want of a reply   0
Retries                      0
Visits to retired addresses  0
Queries to the parent        0

Queries a second (█ average, ░ busiest second)
        8 ┤
        7 ┤
        6 ┤
        5 ┤
        4 ┤
        3 ┤
        2 ┤
        1 ┤
        0 └┬───────────┬───────────┬───────────┬───
           0s          1d          2d          3d
                       S           *
           S shorten, M move, P parent, L lengthen, R retire, * several

Resolver group  Lookups  Queries  Failed
ISPs                  0        0       0

Server   Update delay  Capacity/s  Peak/s  Dropped
capital            5s         any       0        0
island            40m         any       0        0

1d1h     shorten the lifetime of ns1.nic.xx A to 1h
2d       move ns1.nic.xx A to 198.51.100.1
2d       update the parent's ns1.nic.xx A to 198.51.100.1
2d1h40m  lengthen the lifetime of ns1.nic.xx A to 1d
2d1h40m  retire 192.0.2.1

192.0.2.1 goes 20m sooner than you timetabled. It's safe to keep it longer.
