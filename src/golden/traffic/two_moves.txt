Rehearsed 20m with seed 3: 12,731 lookups at 47 resolvers.

Your timetable
==============

1m40s  move www.xx A to 192.0.2.4
3m20s  shorten the lifetime of ns.xx A to 5s
6m40s  move ns.xx A to 192.0.2.3
7m     retire 192.0.2.1

UNSAFE: 192.0.2.1 is retired 1m50s too early. It's safe from 8m50s.
192.0.2.2 is never retired. It could go at 5m30s.

Lookups answered             12,520
Failed at a retired address     119
Failed for want of a reply       92
Retries                         525
Visits to retired addresses     225

Queries a second (█ average, ░ busiest second, ╌ all servers' capacity)
       16 ┤
       14 ┤
       12 ┤                       ░   ░  ░
       10 ┤                 ░  ░ ░░ ░ ░░ ░  ░ ░  ░
        8 ┤╌╌╌╌╌╌╌╌╌╌╌╌╌░░░╌░░░░░░░░░░░░░░░░░░░░░░░
        6 ┤           ░░░░░░▂▁░▁▂░▃░▂▁░▂░▅▂▂░░▂░▂▃░
        4 ┤░░ ░    ░░░░░▄▆▇▅███████████████████▇██▇
        2 ┤▂▃▁▃▂▁▂▃▄▄▆█████████████████████████████
        0 └┬───────────┬───────────┬───────────┬───
           0s          6m          12m         18m
              M  S      MR
           S shorten, M move, L lengthen, R retire, * several

Failed lookups in each 30s
       80 ┤              ▇
       60 ┤              █
       40 ┤              █▄
       20 ┤            ▁▁██▆▄▂▂▁▂▁▃▁▂▂▃▂▁▃▂▁▂▂▂▂▂▂▁
        0 └┬───────────┬───────────┬───────────┬───
           0s          6m          12m         18m
              M  S      MR

Resolver group  Lookups  Queries  Failed
big              11,997    3,329     163
small               734      259      48

Server  Update delay  Capacity/s  Peak/s  Dropped
home              0s           6       7        1
away             30s           2       9      510

Safe timetables compared
========================

  Lifetimes      Last retired  Queries  Peak/s  Dropped  Failed
  not shortened        12m10s      461       4        4       0
  as timetabled         8m50s    3,603      11      511      80
* cut to 2m             9m10s      538       4        4       1
  cut to 2s             7m12s    1,916      14      268      52

* is the proposal. Failed lookups count first, then delay to the retirements,
  and then queries.

Proposal
========

Lookups answered             12,730
Failed at a retired address       0
Failed for want of a reply        1
Retries                           3
Visits to retired addresses       0

Queries a second (█ average, ░ busiest second, ╌ all servers' capacity)
       16 ┤
       14 ┤
       12 ┤
       10 ┤
        8 ┤╌╌╌╌╌╌╌╌╌╌╌╌╌╌╌╌╌╌╌╌╌╌╌╌╌╌╌╌╌╌╌╌╌╌╌╌╌╌╌╌
        6 ┤
        4 ┤░░ ░ ░  ░  ░ ░    ░      ░   ░ ░░      ░
        2 ┤▂▃▁▃▂▂▂▃▂▂▂▃▂▂▁▃▃▄▃▄▂▂▂▂▂▂▂▁▁▂▃▃▄▂▁▁▂▁▂▃
        0 └┬───────────┬───────────┬───────────┬───
           0s          6m          12m         18m
           S  M   S*    M    *
           S shorten, M move, L lengthen, R retire, * several

Failed lookups in each 30s
       80 ┤
       60 ┤
       40 ┤
       20 ┤        ▁
        0 └┬───────────┬───────────┬───────────┬───
           0s          6m          12m         18m
           S  M   S*    M    *

Resolver group  Lookups  Queries  Failed
big              11,997      465       0
small               734       73       1

Server  Update delay  Capacity/s  Peak/s  Dropped
home              0s           6       3        0
away             30s           2       3        4

20s    shorten the lifetime of www.xx A to 2m
1m40s  move www.xx A to 192.0.2.4
3m40s  shorten the lifetime of ns.xx A to 2m
4m10s  lengthen the lifetime of www.xx A to 3m20s
4m10s  retire 192.0.2.2
6m40s  move ns.xx A to 192.0.2.3
9m10s  lengthen the lifetime of ns.xx A to 5m
9m10s  retire 192.0.2.1

Keep 192.0.2.1 for 2m10s longer than you timetabled.
ns.xx A ends with a lifetime of 5m, not the 5s that you timetabled.
