{
  "records": [
    { "name": "ns1.nic.xx", "address": "192.0.2.1", "lifetime": "1d" },
    { "name": "whois.nic.xx", "address": "192.0.2.1", "lifetime": "6h" }
  ],
  "servers": [
    { "name": "capital", "update_delay": "5s" },
    { "name": "island", "update_delay": "10m" }
  ],
  "resolver_groups": [
    { "name": "ISPs", "resolvers": 100, "lookups_per_hour": 0 }
  ],
  "timetable": [
    { "at": "2d", "action": "move", "name": "ns1.nic.xx", "address": "198.51.100.1" },
    { "at": "2d12h", "action": "move", "name": "whois.nic.xx", "address": "198.51.100.2" },
    { "at": "2d13h", "action": "retire", "address": "192.0.2.1" }
  ],
  "lifetimes_to_try": ["15m"]
}
