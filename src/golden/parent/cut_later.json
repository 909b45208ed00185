{
  "records": [
    { "name": "ns1.nic.xx", "address": "192.0.2.1", "lifetime": "2d" }
  ],
  "servers": [
    { "name": "capital", "update_delay": "5s" },
    { "name": "island", "update_delay": "40m" }
  ],
  "parent": { "names": ["ns1.nic.xx"], "lifetime": "6h", "update_delay": "1h" },
  "resolver_groups": [
    { "name": "ISPs", "resolvers": 10, "lookups_per_hour": 0, "serve_stale": "30m" },
    { "name": "public", "resolvers": 10, "lookups_per_hour": 0, "max_lifetime": "1h", "asks_parent": true }
  ],
  "timetable": [
    { "at": "3d", "action": "move", "name": "ns1.nic.xx", "address": "198.51.100.1" },
    { "at": "3d2h", "action": "update_parent", "name": "ns1.nic.xx" },
    { "at": "3d4h", "action": "retire", "address": "192.0.2.1" }
  ],
  "lifetimes_to_try": ["12h", "1h", "5m"]
}
