Rehearsed 19h with seed 1: 0 lookups at 10 resolvers.

Your timetable
==============

10h10m  move ns1.nic.xx A to 198.51.100.1
12h     move ns1.nic.xx A to 203.0.113.1
14h     retire 198.51.100.1
15h     retire 192.0.2.1

192.0.2.1 is retired safely, with 15m to spare.
UNSAFE: 198.51.100.1 is retired 2h35m too early. It's safe from 16h35m.

Lookups answered             0
Failed at a retired address  0
Failed for want of a reply   0
Retries                      0
Visits to retired addresses  0

Queries a second (█ average, ░ busiest second)
        8 ┤
        7 ┤
        6 ┤
        5 ┤
        4 ┤
        3 ┤
        2 ┤
        1 ┤
        0 └┬───────────┬───────────┬───────────┬─
           0s          6h          12h         18h
                               M   M   R R
           S shorten, M move, L lengthen, R retire, * several

Resolver group  Lookups  Queries  Failed
ISPs                  0        0       0

Server   Update delay  Capacity/s  Peak/s  Dropped
capital            5s         any       0        0
island            35m         any       0        0

Safe timetables compared
========================

  Lifetimes      Last retired  Queries  Peak/s  Dropped  Failed
  not shortened           17h        0       0        0       0
* cut to 1h               15h        0       0        0       0

* is the proposal. Failed lookups count first, then delay to the retirements,
  and then queries.

Proposal
========

Lookups answered             0
Failed at a retired address  0
Failed for want of a reply   0
Retries                      0
Visits to retired addresses  0

Queries a second (█ average, ░ busiest second)
        8 ┤
        7 ┤
        6 ┤
        5 ┤
        4 ┤
        3 ┤
        2 ┤
        1 ┤
        0 └┬───────────┬───────────┬───────────┬─
           0s          6h          12h         18h
                               *   M   * R
           S shorten, M move, L lengthen, R retire, * several

Resolver group  Lookups  Queries  Failed
ISPs                  0        0       0

Server   Update delay  Capacity/s  Peak/s  Dropped
capital            5s         any       0        0
island            35m         any       0        0

10h10m  shorten the lifetime of ns1.nic.xx A to 1h
10h10m  move ns1.nic.xx A to 198.51.100.1
12h     move ns1.nic.xx A to 203.0.113.1
14h     lengthen the lifetime of ns1.nic.xx A to 4h
14h     retire 198.51.100.1
15h     retire 192.0.2.1
