{
  "records": [
    { "name": "ns1.nic.xx", "address": "192.0.2.1", "lifetime": "10m" }
  ],
  "servers": [
    { "name": "capital", "update_delay": "5s", "capacity": 3 },
    { "name": "island", "update_delay": "30s", "capacity": 2 }
  ],
  "resolver_groups": [
    { "name": "ISPs", "resolvers": 200, "lookups_per_hour": 120, "retries": 1 },
    {
      "name": "public resolvers", "resolvers": 20, "lookups_per_hour": 240,
      "serve_stale": "20s", "forgets_dead_address": true
    }
  ],
  "timetable": [
    { "at": "15m", "action": "set_lifetime", "name": "ns1.nic.xx", "lifetime": "5s" },
    { "at": "20m", "action": "move", "name": "ns1.nic.xx", "address": "198.51.100.1" },
    { "at": "21m", "action": "retire", "address": "192.0.2.1" }
  ],
  "lifetimes_to_try": ["2m", "30s", "5s"],
  "duration": "40m",
  "seed": 5,
  "tolerated_failures": 50
}
