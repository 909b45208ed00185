{
  "start": "2027-03-01T06:00:00Z",
  "records": [
    { "name": "ns1.nic.xx", "address": "192.0.2.1", "lifetime": "2d" }
  ],
  "servers": [
    { "name": "capital", "update_delay": "5s" },
    { "name": "island", "update_delay": "40m" }
  ],
  "parent": { "names": ["ns1.nic.xx"], "lifetime": "2d", "update_delay": "2d" },
  "resolver_groups": [
    { "name": "ISPs", "resolvers": 10, "lookups_per_hour": 0 },
    { "name": "old routers", "resolvers": 10, "lookups_per_hour": 0, "asks_parent": true }
  ],
  "timetable": [
    { "at": "3d", "action": "move", "name": "ns1.nic.xx", "address": "198.51.100.1" },
    { "at": "3d", "action": "update_parent", "name": "ns1.nic.xx" },
    { "at": "3d4h", "action": "retire", "address": "192.0.2.1" }
  ]
}
