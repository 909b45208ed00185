Rehearsed 5d14h with seed 1: 0 lookups at 10 resolvers.

Your timetable
==============

3d    2027-03-04T06:00:00Z  move ns1.nic.xx A to 198.51.100.1
3d2h  2027-03-04T08:00:00Z  retire 192.0.2.1

UNSAFE: 192.0.2.1 is retired 1d22h40m too early. It's safe from 5d40m.

Lookups answered             0
Failed at a retired address  0
Failed for want of a reply   0
Retries                      0
Visits to retired addresses  0

Queries a second (█ average, ░ busiest second)
        8 ┤
        7 ┤
        6 ┤
        5 ┤
        4 ┤
        3 ┤
        2 ┤
        1 ┤
        0 └┬───────────┬───────────┬───────────┬───────────┬───────────┬──────
           0s          1d          2d          3d          4d          5d
                                               MR
           S shorten, M move, L lengthen, R retire, * several

Resolver group  Lookups  Queries  Failed
ISPs                  0        0       0

Server   Update delay  Capacity/s  Peak/s  Dropped
capital            5s         any       0        0
island            40m         any       0        0

Safe timetables compared
========================

  Lifetimes      Last retired  Queries  Peak/s  Dropped  Failed
  not shortened          5d1h        0       0        0       0
  cut to 6h              3d7h        0       0        0       0
* cut to 1h              3d2h        0       0        0       0
  cut to 15m             3d1h        0       0        0       0
  cut to 5m              3d1h        0       0        0       0
  cut to 1m              3d1h        0       0        0       0

* is the proposal. Failed lookups count first, then delay to the retirements,
  and then queries.

Proposal
========

Lookups answered             0
Failed at a retired address  0
Failed for want of a reply   0
Retries                      0
Visits to retired addresses  0

Queries a second (█ average, ░ busiest second)
        8 ┤
        7 ┤
        6 ┤
        5 ┤
        4 ┤
        3 ┤
        2 ┤
        1 ┤
        0 └┬───────────┬───────────┬───────────┬───────────┬───────────┬──────
           0s          1d          2d          3d          4d          5d
                       S                       M*
           S shorten, M move, L lengthen, R retire, * several

Resolver group  Lookups  Queries  Failed
ISPs                  0        0       0

Server   Update delay  Capacity/s  Peak/s  Dropped
capital            5s         any       0        0
island            40m         any       0        0

1d1h  2027-03-02T07:00:00Z  shorten the lifetime of ns1.nic.xx A to 1h
3d    2027-03-04T06:00:00Z  move ns1.nic.xx A to 198.51.100.1
3d2h  2027-03-04T08:00:00Z  lengthen the lifetime of ns1.nic.xx A to 2d
3d2h  2027-03-04T08:00:00Z  retire 192.0.2.1
