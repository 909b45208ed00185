{
  "records": [
    { "name": "ns1.nic.xx", "address": "192.0.2.1", "lifetime": "1d" },
    { "name": "ns1.nic.xx", "address": "2001:db8:1::1", "lifetime": "1d" }
  ],
  "servers": [
    { "name": "capital", "update_delay": "5s" },
    { "name": "island", "update_delay": "40m" }
  ],
  "parent": { "names": ["ns1.nic.xx"], "lifetime": "2d", "update_delay": "12h" },
  "resolver_groups": [
    { "name": "ISPs", "resolvers": 10, "lookups_per_hour": 0, "asks_parent": true }
  ],
  "timetable": [
    { "at": "1d", "action": "update_parent", "name": "ns1.nic.xx" },
    { "at": "2d", "action": "move", "name": "ns1.nic.xx", "address": "198.51.100.1" },
    { "at": "3d", "action": "move", "name": "ns1.nic.xx", "address": "2001:db8:2::1" },
    { "at": "9d", "action": "retire", "address": "192.0.2.1" }
  ]
}
