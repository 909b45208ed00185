Rehearsed 1d8h with seed 1: 0 lookups at 10 resolvers.

Your timetable
==============

1d       move ns1.nic.xx A to 198.51.100.1
1d4h50m  retire 192.0.2.1

192.0.2.1 is retired safely, with 10m to spare.

Lookups answered             0
Failed at a retired address  0
Failed for want of a reply   0
Retries                      0
Visits to retired addresses  0

Queries a second (█ average, ░ busiest second)
        8 ┤
        7 ┤
        6 ┤
        5 ┤
        4 ┤
        3 ┤
        2 ┤
        1 ┤
        0 └┬───────────┬───────────┬───────────┬───────────┬───────────┬───
           0s          6h          12h         18h         1d          1d6h
                                                           M        R
           S shorten, M move, L lengthen, R retire, * several

Resolver group  Lookups  Queries  Failed
ISPs                  0        0       0

Server   Update delay  Capacity/s  Peak/s  Dropped
capital            5s         any       0        0
island            40m         any       0        0

Safe timetables compared
========================

  Lifetimes      Last retired  Queries  Peak/s  Dropped  Failed
  not shortened          1d5h        0       0        0       0
* cut to 1h              1d2h        0       0        0       0

* is the proposal. Failed lookups count first, then delay to the retirements,
  and then queries.

Proposal
========

Lookups answered             0
Failed at a retired address  0
Failed for want of a reply   0
Retries                      0
Visits to retired addresses  0

Queries a second (█ average, ░ busiest second)
        8 ┤
        7 ┤
        6 ┤
        5 ┤
        4 ┤
        3 ┤
        2 ┤
        1 ┤
        0 └┬───────────┬───────────┬───────────┬───────────┬───────────┬───
           0s          6h          12h         18h         1d          1d6h
                                                     S     M   *
           S shorten, M move, L lengthen, R retire, * several

Resolver group  Lookups  Queries  Failed
ISPs                  0        0       0

Server   Update delay  Capacity/s  Peak/s  Dropped
capital            5s         any       0        0
island            40m         any       0        0

21h   shorten the lifetime of ns1.nic.xx A to 1h
1d    move ns1.nic.xx A to 198.51.100.1
1d2h  lengthen the lifetime of ns1.nic.xx A to 4h
1d2h  retire 192.0.2.1

192.0.2.1 goes 2h50m sooner than you timetabled. It's safe to keep it longer.
