{
  "start": "2027-03-01T06:00:00Z",
  "round_to": "1h",
  "parent": { "names": ["ns1.nic.xx"], "lifetime": "1d", "update_delay": "3h45m" },
  "lifetimes_to_try": ["1h"],
  "records": [
    { "name": "ns1.nic.xx", "address": "192.0.2.1", "lifetime": "2d" }
  ],
  "servers": [
    { "name": "capital", "update_delay": "5s" },
    { "name": "island", "update_delay": "40m" }
  ],
  "resolver_groups": [
    { "name": "ISPs", "resolvers": 10, "lookups_per_hour": 0 }
  ],
  "timetable": [
    { "at": "3d", "action": "move", "name": "ns1.nic.xx", "address": "198.51.100.1" },
    { "at": "3d4h", "action": "retire", "address": "192.0.2.1" }
  ]
}
