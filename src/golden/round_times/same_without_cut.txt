Rehearsed 3d8h with seed 1: 0 lookups at 10 resolvers.

Your timetable
==============

2d  move ns1.nic.xx A to 198.51.100.1

192.0.2.1 is never retired. It could go at 2d20h40m.

Lookups answered             0
Failed at a retired address  0
Failed for want of a reply   0
Retries                      0
Visits to retired addresses  0

Queries a second (█ average, ░ busiest second)
        8 ┤
        7 ┤
        6 ┤
        5 ┤
        4 ┤
        3 ┤
        2 ┤
        1 ┤
        0 └┬───────────┬───────────┬───────────┬───
           0s          1d          2d          3d
                                   M
           S shorten, M move, L lengthen, R retire, * several

Resolver group  Lookups  Queries  Failed
ISPs                  0        0       0

Server   Update delay  Capacity/s  Peak/s  Dropped
capital            5s         any       0        0
island            40m         any       0        0

Safe timetables compared
========================

  Lifetimes      Last retired  Queries  Peak/s  Dropped  Failed
* not shortened            3d        0       0        0       0

* is the proposal. Failed lookups count first, then delay to the retirements,
  and then queries.

Proposal
========

Lookups answered             0
Failed at a retired address  0
Failed for want of a reply   0
Retries                      0
Visits to retired addresses  0

Queries a second (█ average, ░ busiest second)
        8 ┤
        7 ┤
        6 ┤
        5 ┤
        4 ┤
        3 ┤
        2 ┤
        1 ┤
        0 └┬───────────┬───────────┬───────────┬───
           0s          1d          2d          3d
                                   M           R
           S shorten, M move, L lengthen, R retire, * several

Resolver group  Lookups  Queries  Failed
ISPs                  0        0       0

Server   Update delay  Capacity/s  Peak/s  Dropped
capital            5s         any       0        0
island            40m         any       0        0

2d  move ns1.nic.xx A to 198.51.100.1
3d  retire 192.0.2.1
