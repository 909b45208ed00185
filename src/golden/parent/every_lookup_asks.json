{
  "records": [
    { "name": "ns1.nic.xx", "address": "192.0.2.1", "lifetime": "5m" }
  ],
  "servers": [
    { "name": "capital", "update_delay": "5s" }
  ],
  "parent": { "names": ["ns1.nic.xx"], "lifetime": 0, "update_delay": "10m" },
  "resolver_groups": [
    { "name": "ISPs", "resolvers": 10, "lookups_per_hour": 60, "asks_parent": true }
  ],
  "timetable": [
    { "at": "20m", "action": "move", "name": "ns1.nic.xx", "address": "198.51.100.1" },
    { "at": "20m", "action": "update_parent", "name": "ns1.nic.xx" },
    { "at": "30m", "action": "retire", "address": "192.0.2.1" }
  ],
  "duration": "1h"
}
