Rehearsed 1h with seed 1: 573 lookups at 10 resolvers.

Your timetable
==============

20m  move ns1.nic.xx A to 198.51.100.1
20m  update the parent's ns1.nic.xx A to 198.51.100.1
30m  retire 192.0.2.1

192.0.2.1 is retired safely, with 0s to spare.

Lookups answered             573
Failed at a retired address    0
Failed for want of a reply     0
Retries                        0
Visits to retired addresses    0
Queries to the parent        573

Queries a second (█ average, ░ busiest second)
        8 ┤
        7 ┤
        6 ┤
        5 ┤
        4 ┤
        3 ┤
        2 ┤
        1 ┤
        0 └┬───────────┬───────────┬───────────┬───────────┬───────────
           0s          12m         24m         36m         48m
                               *         R
           S shorten, M move, P parent, L lengthen, R retire, * several

Resolver group  Lookups  Queries  Failed
ISPs                573        0       0

Server   Update delay  Capacity/s  Peak/s  Dropped
capital            5s         any       0        0

Safe timetables compared
========================

  Lifetimes      Last retired  Queries  Peak/s  Dropped  Failed
* not shortened           30m        0       0        0       0

* is the proposal. Failed lookups count first, then delay to the retirements,
  and then queries.

Proposal
========

Lookups answered             573
Failed at a retired address    0
Failed for want of a reply     0
Retries                        0
Visits to retired addresses    0
Queries to the parent        573

Queries a second (█ average, ░ busiest second)
        8 ┤
        7 ┤
        6 ┤
        5 ┤
        4 ┤
        3 ┤
        2 ┤
        1 ┤
        0 └┬───────────┬───────────┬───────────┬───────────┬───────────
           0s          12m         24m         36m         48m
                               *         R
           S shorten, M move, P parent, L lengthen, R retire, * several

Resolver group  Lookups  Queries  Failed
ISPs                573        0       0

Server   Update delay  Capacity/s  Peak/s  Dropped
capital            5s         any       0        0

20m  move ns1.nic.xx A to 198.51.100.1
20m  update the parent's ns1.nic.xx A to 198.51.100.1
30m  retire 192.0.2.1

The parent's copy holds 192.0.2.1 until 30m.
