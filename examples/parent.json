{
  "start": "2027-03-01T06:00:00Z",
  "records": [
    { "name": "ns1.nic.xx", "address": "192.0.2.1", "lifetime": "2d", "share": 4 },
    { "name": "ns1.nic.xx", "address": "2001:db8:1::1", "lifetime": "2d", "share": 2 },
    { "name": "ns2.nic.xx", "address": "192.0.2.2", "lifetime": "1d", "share": 4 }
  ],
  "servers": [
    { "name": "capital", "update_delay": "5s", "capacity": 12 },
    { "name": "anycast", "update_delay": "3m", "capacity": 12 },
    { "name": "island", "update_delay": "40m", "capacity": 4 }
  ],
  "parent": { "names": ["ns1.nic.xx", "ns2.nic.xx"], "lifetime": "2d", "update_delay": "2d" },
  "resolver_groups": [
    { "name": "national ISPs", "resolvers": 2000, "lookups_per_hour": 60, "retries": 1 },
    {
      "name": "public resolvers", "resolvers": 200, "lookups_per_hour": 150,
      "max_lifetime": "6h", "serve_stale": "1h", "forgets_dead_address": true
    },
    { "name": "offices", "resolvers": 10000, "lookups_per_hour": 1 },
    {
      "name": "stubborn routers", "resolvers": 3000, "lookups_per_hour": 2,
      "min_lifetime": "2h", "asks_parent": true
    }
  ],
  "timetable": [
    { "at": "2d", "action": "set_lifetime", "name": "ns1.nic.xx", "lifetime": "1m" },
    { "at": "3d", "action": "move", "name": "ns1.nic.xx", "address": "198.51.100.1" },
    { "at": "3d", "action": "move", "name": "ns1.nic.xx", "address": "2001:db8:2::1" },
    { "at": "3d", "action": "update_parent", "name": "ns1.nic.xx", "type": "A" },
    { "at": "3d4h", "action": "retire", "address": "192.0.2.1" },
    { "at": "3d4h", "action": "retire", "address": "2001:db8:1::1" },
    { "at": "4d", "action": "set_lifetime", "name": "ns1.nic.xx", "lifetime": "2d" }
  ]
}
