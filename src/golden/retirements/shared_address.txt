Rehearsed 3d8h with seed 1: 0 lookups at 100 resolvers.

Your timetable
==============

2d     move ns1.nic.xx A to 198.51.100.1
2d12h  move whois.nic.xx A to 198.51.100.2
2d13h  retire 192.0.2.1

UNSAFE: 192.0.2.1 is retired 11h10m too early. It's safe from 3d10m.

Lookups answered             0
Failed at a retired address  0
Failed for want of a reply   0
Retries                      0
Visits to retired addresses  0

Queries a second (█ average, ░ busiest second)
        8 ┤
        7 ┤
        6 ┤
        5 ┤
        4 ┤
        3 ┤
        2 ┤
        1 ┤
        0 └┬───────────┬───────────┬───────────┬───
           0s          1d          2d          3d
                                   M     *
           S shorten, M move, L lengthen, R retire, * several

Resolver group  Lookups  Queries  Failed
ISPs                  0        0       0

Server   Update delay  Capacity/s  Peak/s  Dropped
capital            5s         any       0        0
island            10m         any       0        0

Safe timetables compared
========================

  Lifetimes      Last retired  Queries  Peak/s  Dropped  Failed
  not shortened         3d10m        0       0        0       0
* cut to 15m         2d12h25m        0       0        0       0

* is the proposal. Failed lookups count first, then delay to the retirements,
  and then queries.

Proposal
========

Lookups answered             0
Failed at a retired address  0
Failed for want of a reply   0
Retries                      0
Visits to retired addresses  0

Queries a second (█ average, ░ busiest second)
        8 ┤
        7 ┤
        6 ┤
        5 ┤
        4 ┤
        3 ┤
        2 ┤
        1 ┤
        0 └┬───────────┬───────────┬───────────┬───
           0s          1d          2d          3d
                             S     M  S  *
           S shorten, M move, L lengthen, R retire, * several

Resolver group  Lookups  Queries  Failed
ISPs                  0        0       0

Server   Update delay  Capacity/s  Peak/s  Dropped
capital            5s         any       0        0
island            10m         any       0        0

1d12h15m  shorten the lifetime of ns1.nic.xx A to 15m
2d        move ns1.nic.xx A to 198.51.100.1
2d6h15m   shorten the lifetime of whois.nic.xx A to 15m
2d12h     move whois.nic.xx A to 198.51.100.2
2d12h25m  lengthen the lifetime of ns1.nic.xx A to 1d
2d12h25m  lengthen the lifetime of whois.nic.xx A to 6h
2d12h25m  retire 192.0.2.1

192.0.2.1 goes 35m sooner than you timetabled. It's safe to keep it longer.
