{
  "start": "2027-03-01T06:15:00Z",
  "round_to": 3600,
  "lifetimes_to_try": ["1h30m", "10m"],
  "records": [
    { "name": "ns1.nic.xx", "address": "192.0.2.1", "lifetime": "1d" }
  ],
  "servers": [
    { "name": "capital", "update_delay": "5s" },
    { "name": "island", "update_delay": "30m" }
  ],
  "resolver_groups": [
    { "name": "ISPs", "resolvers": 10, "lookups_per_hour": 0 }
  ],
  "timetable": [
    { "at": "1d10m", "action": "set_lifetime", "name": "ns1.nic.xx", "lifetime": "2h" },
    { "at": "3d", "action": "move", "name": "ns1.nic.xx", "address": "198.51.100.1" },
    { "at": "3d3h", "action": "retire", "address": "192.0.2.1" },
    { "at": "4d7m", "action": "set_lifetime", "name": "ns1.nic.xx", "lifetime": "1d" }
  ]
}
