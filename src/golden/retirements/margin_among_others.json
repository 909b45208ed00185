{
  "records": [
    { "name": "ns.xx", "address": "192.0.2.1", "lifetime": "2d" },
    { "name": "ns.xx", "address": "2001:db8::1", "lifetime": "2d" },
    { "name": "other.xx", "address": "192.0.2.9", "lifetime": "2d" }
  ],
  "servers": [
    { "name": "s", "update_delay": "10m" }
  ],
  "resolver_groups": [
    { "name": "g", "resolvers": 100, "lookups_per_hour": 0 }
  ],
  "timetable": [
    { "at": "3d", "action": "move", "name": "ns.xx", "address": "192.0.2.2" },
    { "at": "3d", "action": "move", "name": "ns.xx", "address": "2001:db8::2" },
    { "at": "3d", "action": "move", "name": "other.xx", "address": "192.0.2.8" },
    { "at": "30d", "action": "retire", "address": "192.0.2.1" },
    { "at": "3d", "action": "retire", "address": "2001:db8::1" },
    { "at": "3d1h10m", "action": "retire", "address": "192.0.2.9" }
  ],
  "lifetimes_to_try": ["1h"]
}
