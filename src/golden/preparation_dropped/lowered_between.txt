Rehearsed 12d6h with seed 1: 0 lookups at 100 resolvers.

Your timetable
==============

3d      move NS.xx. AAAA to 2001:db8::2
5d10m   retire 2001:db8::1
6d      shorten the lifetime of NS.xx. AAAA to 12h
10d     move ns.xx A to 192.0.2.2
11d10m  retire 192.0.2.1

2001:db8::1 is retired safely, with 0s to spare.
192.0.2.1 is retired safely, with 0s to spare.

Lookups answered             0
Failed at a retired address  0
Failed for want of a reply   0
Retries                      0
Visits to retired addresses  0

Queries a second (█ average, ░ busiest second)
        8 ┤
        7 ┤
        6 ┤
        5 ┤
        4 ┤
        3 ┤
        2 ┤
        1 ┤
        0 └┬───────────┬───────────┬───────────┬───────────┬
           0s          3d          6d          9d          12d
                       M       R   S               M   R
           S shorten, M move, L lengthen, R retire, * several

Resolver group  Lookups  Queries  Failed
g                     0        0       0

Server  Update delay  Capacity/s  Peak/s  Dropped
s                10m         any       0        0

Safe timetables compared
========================

  Lifetimes      Last retired  Queries  Peak/s  Dropped  Failed
* not shortened        11d10m        0       0        0       0
  as timetabled        11d10m        0       0        0       0

* is the proposal. Failed lookups count first, then delay to the retirements,
  and then queries.

Proposal
========

Lookups answered             0
Failed at a retired address  0
Failed for want of a reply   0
Retries                      0
Visits to retired addresses  0

Queries a second (█ average, ░ busiest second)
        8 ┤
        7 ┤
        6 ┤
        5 ┤
        4 ┤
        3 ┤
        2 ┤
        1 ┤
        0 └┬───────────┬───────────┬───────────┬───────────┬
           0s          3d          6d          9d          12d
                       M       R                   M   R
           S shorten, M move, L lengthen, R retire, * several

Resolver group  Lookups  Queries  Failed
g                     0        0       0

Server  Update delay  Capacity/s  Peak/s  Dropped
s                10m         any       0        0

3d      move NS.xx. AAAA to 2001:db8::2
5d10m   retire 2001:db8::1
10d     move ns.xx A to 192.0.2.2
11d10m  retire 192.0.2.1

NS.xx. AAAA ends with a lifetime of 2d, not the 12h that you timetabled.
