{
  "records": [
    { "name": "ns.xx", "address": "192.0.2.1", "lifetime": "2d" },
    { "name": "ns.xx", "address": "2001:db8::1", "lifetime": "2d" },
    { "name": "www.xx", "address": "192.0.2.11", "lifetime": "2d" },
    { "name": "www.xx", "address": "2001:db8::11", "lifetime": "2d" }
  ],
  "servers": [
    { "name": "s", "update_delay": "10m" }
  ],
  "resolver_groups": [
    { "name": "g", "resolvers": 100, "lookups_per_hour": 0 }
  ],
  "timetable": [
    { "at": "3d", "action": "move", "name": "ns.xx", "address": "192.0.2.2" },
    { "at": "10d", "action": "move", "name": "ns.xx", "address": "2001:db8::2" },
    { "at": "10d", "action": "set_lifetime", "name": "ns.xx", "lifetime": "6h" },
    { "at": "3d", "action": "move", "name": "www.xx", "address": "192.0.2.12" },
    { "at": "10d", "action": "move", "name": "www.xx", "address": "2001:db8::12" },
    { "at": "10d1s", "action": "set_lifetime", "name": "www.xx", "lifetime": "6h" }
  ],
  "lifetimes_to_try": ["1h"]
}
