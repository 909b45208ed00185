Rehearsed 5d14h with seed 1: 0 lookups at 20 resolvers.

Your timetable
==============

3d    move ns1.nic.xx A to 198.51.100.1
3d2h  update the parent's ns1.nic.xx A to 198.51.100.1
3d4h  retire 192.0.2.1

UNSAFE: 192.0.2.1 is retired 1d21h10m too early. It's safe from 5d1h10m.

Lookups answered             0
Failed at a retired address  0
Failed for want of a reply   0
Retries                      0
Visits to retired addresses  0
Queries to the parent        0

Queries a second (█ average, ░ busiest second)
        8 ┤
        7 ┤
        6 ┤
        5 ┤
        4 ┤
        3 ┤
        2 ┤
        1 ┤
        0 └┬───────────┬───────────┬───────────┬───────────┬───────────┬──────
           0s          1d          2d          3d          4d          5d
                                               MPR
           S shorten, M move, P parent, L lengthen, R retire, * several

Resolver group  Lookups  Queries  Failed
ISPs                  0        0       0
public                0        0       0

Server   Update delay  Capacity/s  Peak/s  Dropped
capital            5s         any       0        0
island            40m         any       0        0

Safe timetables compared
========================

  Lifetimes      Last retired  Queries  Peak/s  Dropped  Failed
  not shortened       5d1h10m        0       0        0       0
  cut to 12h         3d13h10m        0       0        0       0
* cut to 1h           3d9h30m        0       0        0       0
  cut to 5m           3d9h30m        0       0        0       0

* is the proposal. Failed lookups count first, then delay to the retirements,
  and then queries.

Proposal
========

Lookups answered             0
Failed at a retired address  0
Failed for want of a reply   0
Retries                      0
Visits to retired addresses  0
Queries to the parent        0

Queries a second (█ average, ░ busiest second)
        8 ┤
        7 ┤
        6 ┤
        5 ┤
        4 ┤
        3 ┤
        2 ┤
        1 ┤
        0 └┬───────────┬───────────┬───────────┬───────────┬───────────┬──────
           0s          1d          2d          3d          4d          5d
                           S                   MP  *
           S shorten, M move, P parent, L lengthen, R retire, * several

Resolver group  Lookups  Queries  Failed
ISPs                  0        0       0
public                0        0       0

Server   Update delay  Capacity/s  Peak/s  Dropped
capital            5s         any       0        0
island            40m         any       0        0

1d8h20m  shorten the lifetime of ns1.nic.xx A to 1h
3d       move ns1.nic.xx A to 198.51.100.1
3d2h     update the parent's ns1.nic.xx A to 198.51.100.1
3d9h30m  lengthen the lifetime of ns1.nic.xx A to 2d
3d9h30m  retire 192.0.2.1

Keep 192.0.2.1 for 5h30m longer than you timetabled.
The parent's copy holds 192.0.2.1 until 3d9h30m.
