{
  "records": [
    { "name": "NS.xx.", "address": "2001:db8::1", "lifetime": "2d" },
    { "name": "ns.xx", "address": "192.0.2.1", "lifetime": "1d" }
  ],
  "servers": [
    { "name": "s", "update_delay": "10m" }
  ],
  "resolver_groups": [
    { "name": "g", "resolvers": 100, "lookups_per_hour": 0 }
  ],
  "timetable": [
    { "at": "3d", "action": "move", "name": "ns.xx", "address": "2001:db8::2" },
    { "at": "5d10m", "action": "retire", "address": "2001:db8::1" },
    { "at": "6d", "action": "set_lifetime", "name": "ns.xx", "type": "AAAA", "lifetime": "12h" },
    { "at": "10d", "action": "move", "name": "ns.xx", "address": "192.0.2.2" },
    { "at": "11d10m", "action": "retire", "address": "192.0.2.1" }
  ],
  "lifetimes_to_try": ["1h"]
}
