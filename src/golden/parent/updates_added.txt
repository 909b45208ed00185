Rehearsed 10d with seed 1: 0 lookups at 10 resolvers.

Your timetable
==============

2d  move ns1.nic.xx A to 198.51.100.1
3d  move ns1.nic.xx AAAA to 2001:db8:2::1
9d  retire 192.0.2.1

UNSAFE: 192.0.2.1 is retired, but the parent is left with it.
2001:db8:1::1 is never retired, and the parent is left with it.

Lookups answered             0
Failed at a retired address  0
Failed for want of a reply   0
Retries                      0
Visits to retired addresses  0
Queries to the parent        0

Queries a second (█ average, ░ busiest second)
        8 ┤
        7 ┤
        6 ┤
        5 ┤
        4 ┤
        3 ┤
        2 ┤
        1 ┤
        0 └┬───────────┬───────────┬───────────┬───────────┬───────────
           0s          2d          4d          6d          8d
                       M     M                                   R
           S shorten, M move, P parent, L lengthen, R retire, * several

Resolver group  Lookups  Queries  Failed
ISPs                  0        0       0

Server   Update delay  Capacity/s  Peak/s  Dropped
capital            5s         any       0        0
island            40m         any       0        0

Safe timetables compared
========================

  Lifetimes      Last retired  Queries  Peak/s  Dropped  Failed
* not shortened         5d12h        0       0        0       0

* is the proposal. Failed lookups count first, then delay to the retirements,
  and then queries.

Proposal
========

Lookups answered             0
Failed at a retired address  0
Failed for want of a reply   0
Retries                      0
Visits to retired addresses  0
Queries to the parent        0

Queries a second (█ average, ░ busiest second)
        8 ┤
        7 ┤
        6 ┤
        5 ┤
        4 ┤
        3 ┤
        2 ┤
        1 ┤
        0 └┬───────────┬───────────┬───────────┬───────────┬───────────
           0s          2d          4d          6d          8d
                       *     *        R     R
           S shorten, M move, P parent, L lengthen, R retire, * several

Resolver group  Lookups  Queries  Failed
ISPs                  0        0       0

Server   Update delay  Capacity/s  Peak/s  Dropped
capital            5s         any       0        0
island            40m         any       0        0

2d     move ns1.nic.xx A to 198.51.100.1
2d     update the parent's ns1.nic.xx A to 198.51.100.1
3d     move ns1.nic.xx AAAA to 2001:db8:2::1
3d     update the parent's ns1.nic.xx AAAA to 2001:db8:2::1
4d12h  retire 192.0.2.1
5d12h  retire 2001:db8:1::1

192.0.2.1 goes 4d12h sooner than you timetabled. It's safe to keep it longer.
Your timetable leaves the parent with 192.0.2.1 for ns1.nic.xx A.
Your timetable leaves the parent with 2001:db8:1::1 for ns1.nic.xx AAAA.
The parent's copy holds 192.0.2.1 until 4d12h.
The parent's copy holds 2001:db8:1::1 until 5d12h.
