{
  "records": [
    { "name": "ns1.nic.xx", "address": "192.0.2.1", "lifetime": "1d" }
  ],
  "servers": [
    { "name": "capital", "update_delay": "5s" },
    { "name": "island", "update_delay": "10m" }
  ],
  "resolver_groups": [
    { "name": "ISPs", "resolvers": 100, "lookups_per_hour": 0 },
    {
      "name": "old routers", "resolvers": 20, "lookups_per_hour": 0,
      "min_lifetime": "2h", "serve_stale": "30m"
    }
  ],
  "timetable": [
    { "at": "2d", "action": "move", "name": "ns1.nic.xx", "address": "198.51.100.1" }
  ],
  "duration": "2d1h",
  "lifetimes_to_try": ["1h", "5m"]
}
