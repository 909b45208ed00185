Rehearsed 5d with seed 1: 0 lookups at 10 resolvers.

Your timetable
==============

1d          move ns1.nic.xx A to 198.51.100.1
1d          move ns1.nic.xx AAAA to 2001:db8:2::1
1d          move ns2.nic.xx A to 198.51.100.2
1d12h       update the parent's ns1.nic.xx A to 198.51.100.1
2d          move ns1.nic.xx A to 203.0.113.1
2d          move ns1.nic.xx AAAA to 2001:db8:3::1
2d          update the parent's ns1.nic.xx A to 203.0.113.1
2d          update the parent's ns1.nic.xx AAAA to 2001:db8:3::1
2d          lengthen the lifetime of ns1.nic.xx A to 1d
2d          retire 192.0.2.2
2d18h       retire 192.0.2.1
3d          retire 2001:db8:2::1
3d5h59m59s  retire 198.51.100.1
4d          retire 2001:db8:1::1

192.0.2.1 is retired safely, with 0s to spare.
2001:db8:1::1 is retired safely, with 18h to spare.
192.0.2.2 is retired safely, with 22h20m to spare.
UNSAFE: 198.51.100.1 is retired 1s too early. It's safe from 3d6h.
2001:db8:2::1 is retired safely, with 22h20m to spare.

Lookups answered             0
Failed at a retired address  0
Failed for want of a reply   0
Retries                      0
Visits to retired addresses  0
Queries to the parent        0

Queries a second (█ average, ░ busiest second)
        8 ┤
        7 ┤
        6 ┤
        5 ┤
        4 ┤
        3 ┤
        2 ┤
        1 ┤
        0 └┬───────────┬───────────┬───────────┬───────────┬───────────
           0s          1d          2d          3d          4d
                       M     P     *        R  R R         R
           S shorten, M move, P parent, L lengthen, R retire, * several

Resolver group  Lookups  Queries  Failed
ISPs                  0        0       0

Server   Update delay  Capacity/s  Peak/s  Dropped
capital            5s         any       0        0
island            40m         any       0        0

Safe timetables compared
========================

  Lifetimes      Last retired  Queries  Peak/s  Dropped  Failed
* not shortened          3d6h        0       0        0       0

* is the proposal. Failed lookups count first, then delay to the retirements,
  and then queries.

Proposal
========

Lookups answered             0
Failed at a retired address  0
Failed for want of a reply   0
Retries                      0
Visits to retired addresses  0
Queries to the parent        0

Queries a second (█ average, ░ busiest second)
        8 ┤
        7 ┤
        6 ┤
        5 ┤
        4 ┤
        3 ┤
        2 ┤
        1 ┤
        0 └┬───────────┬───────────┬───────────┬───────────┬───────────
           0s          1d          2d          3d          4d
                       *     P     *        R     R
           S shorten, M move, P parent, L lengthen, R retire, * several

Resolver group  Lookups  Queries  Failed
ISPs                  0        0       0

Server   Update delay  Capacity/s  Peak/s  Dropped
capital            5s         any       0        0
island            40m         any       0        0

1d       move ns1.nic.xx A to 198.51.100.1
1d       move ns1.nic.xx AAAA to 2001:db8:2::1
1d       move ns2.nic.xx A to 198.51.100.2
1d1h40m  retire 192.0.2.2
1d12h    update the parent's ns1.nic.xx A to 198.51.100.1
2d       move ns1.nic.xx A to 203.0.113.1
2d       move ns1.nic.xx AAAA to 2001:db8:3::1
2d       update the parent's ns1.nic.xx A to 203.0.113.1
2d       update the parent's ns1.nic.xx AAAA to 2001:db8:3::1
2d       lengthen the lifetime of ns1.nic.xx A to 1d
2d1h40m  retire 2001:db8:2::1
2d18h    retire 192.0.2.1
3d6h     retire 2001:db8:1::1
3d6h     retire 198.51.100.1

2001:db8:1::1 goes 18h sooner than you timetabled. It's safe to keep it longer.
192.0.2.2 goes 22h20m sooner than you timetabled. It's safe to keep it longer.
Keep 198.51.100.1 for 1s longer than you timetabled.
2001:db8:2::1 goes 22h20m sooner than you timetabled. It's safe to keep it longer.
The parent's copy holds 192.0.2.1 until 2d18h.
The parent's copy holds 2001:db8:1::1 until 3d6h.
The parent's copy holds 198.51.100.1 until 3d6h.
