{
  "round_to": "1h",
  "lifetimes_to_try": ["1h"],
  "records": [
    { "name": "ns1.nic.xx", "address": "192.0.2.1", "lifetime": "4h" }
  ],
  "servers": [
    { "name": "capital", "update_delay": "5s" },
    { "name": "island", "update_delay": "35m" }
  ],
  "resolver_groups": [
    { "name": "ISPs", "resolvers": 10, "lookups_per_hour": 0 }
  ],
  "timetable": [
    { "at": "10h10m", "action": "move", "name": "ns1.nic.xx", "address": "198.51.100.1" },
    { "at": "12h", "action": "move", "name": "ns1.nic.xx", "address": "203.0.113.1" },
    { "at": "15h", "action": "retire", "address": "192.0.2.1" },
    { "at": "14h", "action": "retire", "address": "198.51.100.1" }
  ]
}
