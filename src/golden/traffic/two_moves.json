{
  "duration": "20m",
  "seed": 3,
  "lifetimes_to_try": [120, 2],
  "tolerated_failures": 20,
  "records": [
    { "name": "ns.xx", "address": "192.0.2.1", "lifetime": 300 },
    { "name": "www.xx", "address": "192.0.2.2", "lifetime": 200 }
  ],
  "servers": [
    { "name": "home", "update_delay": 0, "capacity": 6 },
    { "name": "away", "update_delay": 30, "capacity": 2 }
  ],
  "resolver_groups": [
    { "name": "big", "resolvers": 40, "lookups_per_hour": 900, "retries": 1 },
    { "name": "small", "resolvers": 7, "lookups_per_hour": 300, "retries": 0 }
  ],
  "timetable": [
    { "at": 100, "action": "move", "name": "www.xx", "address": "192.0.2.4" },
    { "at": 200, "action": "set_lifetime", "name": "ns.xx", "lifetime": 5 },
    { "at": 400, "action": "move", "name": "ns.xx", "address": "192.0.2.3" },
    { "at": 420, "action": "retire", "address": "192.0.2.1" }
  ]
}
