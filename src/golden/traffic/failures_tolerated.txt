Rehearsed 40m with seed 5: 19,191 lookups at 220 resolvers.

Your timetable
==============

15m  shorten the lifetime of ns1.nic.xx A to 5s
20m  move ns1.nic.xx A to 198.51.100.1
21m  retire 192.0.2.1

UNSAFE: 192.0.2.1 is retired 4m50s too early. It's safe from 25m50s.

Lookups answered             16,887
Failed at a retired address     365
Failed for want of a reply    1,939
Retries                       4,447
Visits to retired addresses     738

Queries a second (█ average, ░ busiest second, ╌ all servers' capacity)
       32 ┤
       28 ┤                              ░ ░
       24 ┤                            ░ ░░░ ░░
       20 ┤                      ░  ░░░░░░░░░░░ ░
       16 ┤                      ░░░░░░░░░░░░▂░░░░░
       12 ┤                   ░░░▁▁▂█▅▅▇█▆▇▇▆█▆▅▅▆▅
        8 ┤╌╌╌╌╌╌╌╌╌╌╌╌╌╌╌╌╌░░▂▂▄██████████████████
        4 ┤▁▁▁▁▁▁▁▁▁▁▁▁▁▁▁▁▃▅▇█████████████████████
        0 └┬───────────┬───────────┬───────────┬───
           0s          12m         24m         36m
                          S    MR
           S shorten, M move, L lengthen, R retire, * several
Not charted: 9 queries in retries after the end.

Failed lookups in each 1m
      200 ┤                     ▃▆           ▁
      150 ┤                     ██▅ ▇  ▃▄▂▄▄▃█▂  ▂
      100 ┤                     ██████▇███████████▇
       50 ┤                  ▁▃▃███████████████████
        0 └┬───────────┬───────────┬───────────┬───
           0s          12m         24m         36m
                          S    MR
Not charted: 1 failed lookup in retries after the end.

Resolver group    Lookups  Queries  Failed
ISPs               16,061   11,081   2,222
public resolvers    3,130    1,865      82

Server   Update delay  Capacity/s  Peak/s  Dropped
capital            5s           3      16    2,722
island            30s           2      14    3,716

Safe timetables compared
========================

  Lifetimes      Last retired  Queries  Peak/s  Dropped  Failed
  not shortened        30m50s      838       3        0       0
  as timetabled        25m50s   12,811      25    6,296   1,927
  cut to 2m            22m50s    1,345       7       35       0
* cut to 30s           21m20s    2,316      13      317      50
  cut to 5s            20m55s    3,807      20    1,245     346

* is the proposal. Failed lookups count first, then delay to the retirements,
  and then queries.

Proposal
========

Lookups answered             19,141
Failed at a retired address       0
Failed for want of a reply       50
Retries                         246
Visits to retired addresses       0

Queries a second (█ average, ░ busiest second, ╌ all servers' capacity)
       32 ┤
       28 ┤
       24 ┤
       20 ┤
       16 ┤                     ░
       12 ┤                   ░░░░
        8 ┤╌╌╌╌╌╌╌╌╌╌╌╌╌╌░░░░░▁▂▂░╌╌╌╌╌╌╌╌╌░╌╌╌╌╌╌╌
        4 ┤▁▁▁▁▁▁▁▁▁▁▁▁▂▃▄▄▅▇████▅▁▁      ▁▅▂▁▁
        0 └┬───────────┬───────────┬───────────┬───
           0s          12m         24m         36m
                     S         M*
           S shorten, M move, L lengthen, R retire, * several

Failed lookups in each 1m
      200 ┤
      150 ┤
      100 ┤
       50 ┤                 ▁▂▂▂▂▁         ▁
        0 └┬───────────┬───────────┬───────────┬───
           0s          12m         24m         36m
                     S         M*

Resolver group    Lookups  Queries  Failed
ISPs               16,061    2,087      50
public resolvers    3,130      229       0

Server   Update delay  Capacity/s  Peak/s  Dropped
capital            5s           3       6       87
island            30s           2       8      230

10m30s  shorten the lifetime of ns1.nic.xx A to 30s
20m     move ns1.nic.xx A to 198.51.100.1
21m20s  lengthen the lifetime of ns1.nic.xx A to 10m
21m20s  retire 192.0.2.1

Keep 192.0.2.1 for 20s longer than you timetabled.
ns1.nic.xx A ends with a lifetime of 10m, not the 5s that you timetabled.
