{
  "records": [
    { "name": "ns1.nic.xx", "address": "192.0.2.1", "lifetime": "1d" }
  ],
  "servers": [
    { "name": "capital", "update_delay": "5s" },
    { "name": "island", "update_delay": "10m" }
  ],
  "resolver_groups": [
    { "name": "ISPs", "resolvers": 100, "lookups_per_hour": 0 }
  ],
  "timetable": [
    { "at": "2d", "action": "move", "name": "ns1.nic.xx", "address": "198.51.100.1" },
    { "at": "2d6h", "action": "move", "name": "ns1.nic.xx", "address": "192.0.2.1" },
    { "at": "3d", "action": "retire", "address": "192.0.2.1" },
    { "at": "2d8h", "action": "retire", "address": "198.51.100.1" }
  ],
  "lifetimes_to_try": ["1h"]
}
