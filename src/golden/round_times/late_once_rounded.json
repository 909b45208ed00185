{
  "round_to": "1h",
  "lifetimes_to_try": ["1h"],
  "records": [
    { "name": "ns1.nic.xx", "address": "192.0.2.1", "lifetime": "4h" }
  ],
  "servers": [
    { "name": "capital", "update_delay": "5s" },
    { "name": "island", "update_delay": "40m" }
  ],
  "resolver_groups": [
    { "name": "ISPs", "resolvers": 10, "lookups_per_hour": 0 }
  ],
  "timetable": [
    { "at": "1d", "action": "move", "name": "ns1.nic.xx", "address": "198.51.100.1" },
    { "at": "1d4h50m", "action": "retire", "address": "192.0.2.1" }
  ]
}
