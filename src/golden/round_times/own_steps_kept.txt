Rehearsed 4d14h with seed 1: 0 lookups at 10 resolvers.

Your timetable
==============

1d10m  2027-03-02T06:25:00Z  shorten the lifetime of ns1.nic.xx A to 2h
3d     2027-03-04T06:15:00Z  move ns1.nic.xx A to 198.51.100.1
3d3h   2027-03-04T09:15:00Z  retire 192.0.2.1
4d7m   2027-03-05T06:22:00Z  lengthen the lifetime of ns1.nic.xx A to 1d

192.0.2.1 is retired safely, with 30m to spare.

Lookups answered             0
Failed at a retired address  0
Failed for want of a reply   0
Retries                      0
Visits to retired addresses  0

Queries a second (█ average, ░ busiest second)
        8 ┤
        7 ┤
        6 ┤
        5 ┤
        4 ┤
        3 ┤
        2 ┤
        1 ┤
        0 └┬───────────┬───────────┬───────────┬───────────┬──────
           0s          1d          2d          3d          4d
                       S                       MR          L
           S shorten, M move, L lengthen, R retire, * several

Resolver group  Lookups  Queries  Failed
ISPs                  0        0       0

Server   Update delay  Capacity/s  Peak/s  Dropped
capital            5s         any       0        0
island            30m         any       0        0

Safe timetables compared
========================

  Lifetimes      Last retired  Queries  Peak/s  Dropped  Failed
  not shortened          4d1h        0       0        0       0
* as timetabled          3d3h        0       0        0       0
  cut to 1h30m           3d2h        0       0        0       0
  cut to 10m             3d1h        0       0        0       0

* is the proposal. Failed lookups count first, then delay to the retirements,
  and then queries.

Proposal
========

Lookups answered             0
Failed at a retired address  0
Failed for want of a reply   0
Retries                      0
Visits to retired addresses  0

Queries a second (█ average, ░ busiest second)
        8 ┤
        7 ┤
        6 ┤
        5 ┤
        4 ┤
        3 ┤
        2 ┤
        1 ┤
        0 └┬───────────┬───────────┬───────────┬───────────┬──────
           0s          1d          2d          3d          4d
                       S                       MR          L
           S shorten, M move, L lengthen, R retire, * several

Resolver group  Lookups  Queries  Failed
ISPs                  0        0       0

Server   Update delay  Capacity/s  Peak/s  Dropped
capital            5s         any       0        0
island            30m         any       0        0

1d10m  2027-03-02T06:25:00Z  shorten the lifetime of ns1.nic.xx A to 2h
3d     2027-03-04T06:15:00Z  move ns1.nic.xx A to 198.51.100.1
3d3h   2027-03-04T09:15:00Z  retire 192.0.2.1
4d7m   2027-03-05T06:22:00Z  lengthen the lifetime of ns1.nic.xx A to 1d
