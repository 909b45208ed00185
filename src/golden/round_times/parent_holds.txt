Rehearsed 5d14h with seed 1: 0 lookups at 10 resolvers.

Your timetable
==============

3d    2027-03-04T06:00:00Z  move ns1.nic.xx A to 198.51.100.1
3d4h  2027-03-04T10:00:00Z  retire 192.0.2.1

UNSAFE: 192.0.2.1 is retired, but the parent is left with it.

Lookups answered             0
Failed at a retired address  0
Failed for want of a reply   0
Retries                      0
Visits to retired addresses  0
Queries to the parent        0

Queries a second (█ average, ░ busiest second)
        8 ┤
        7 ┤
        6 ┤
        5 ┤
        4 ┤
        3 ┤
        2 ┤
        1 ┤
        0 └┬───────────┬───────────┬───────────┬───────────┬───────────┬──────
           0s          1d          2d          3d          4d          5d
                                               M R
           S shorten, M move, P parent, L lengthen, R retire, * several

Resolver group  Lookups  Queries  Failed
ISPs                  0        0       0

Server   Update delay  Capacity/s  Peak/s  Dropped
capital            5s         any       0        0
island            40m         any       0        0

Safe timetables compared
========================

  Lifetimes      Last retired  Queries  Peak/s  Dropped  Failed
  not shortened          5d1h        0       0        0       0
* cut to 1h              4d4h        0       0        0       0

* is the proposal. Failed lookups count first, then delay to the retirements,
  and then queries.

Proposal
========

Lookups answered             0
Failed at a retired address  0
Failed for want of a reply   0
Retries                      0
Visits to retired addresses  0
Queries to the parent        0

Queries a second (█ average, ░ busiest second)
        8 ┤
        7 ┤
        6 ┤
        5 ┤
        4 ┤
        3 ┤
        2 ┤
        1 ┤
        0 └┬───────────┬───────────┬───────────┬───────────┬───────────┬──────
           0s          1d          2d          3d          4d          5d
                                    S          *             *
           S shorten, M move, P parent, L lengthen, R retire, * several

Resolver group  Lookups  Queries  Failed
ISPs                  0        0       0

Server   Update delay  Capacity/s  Peak/s  Dropped
capital            5s         any       0        0
island            40m         any       0        0

2d3h  2027-03-03T09:00:00Z  shorten the lifetime of ns1.nic.xx A to 1h
3d    2027-03-04T06:00:00Z  move ns1.nic.xx A to 198.51.100.1
3d    2027-03-04T06:00:00Z  update the parent's ns1.nic.xx A to 198.51.100.1
4d4h  2027-03-05T10:00:00Z  lengthen the lifetime of ns1.nic.xx A to 2d
4d4h  2027-03-05T10:00:00Z  retire 192.0.2.1

Keep 192.0.2.1 for 1d longer than you timetabled.
Your timetable leaves the parent with 192.0.2.1 for ns1.nic.xx A.
The parent's copy holds 192.0.2.1 until 4d3h45m.
