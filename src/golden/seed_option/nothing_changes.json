{
  "records": [
    { "name": "ns1.nic.xx", "address": "192.0.2.1", "lifetime": "1d" }
  ],
  "servers": [
    { "name": "capital", "update_delay": "5s" },
    { "name": "island", "update_delay": "10m" }
  ],
  "resolver_groups": [
    { "name": "ISPs", "resolvers": 100, "lookups_per_hour": 0 }
  ],
  "timetable": [
    { "at": "1h", "action": "set_lifetime", "name": "ns1.nic.xx", "lifetime": "1d" },
    { "at": "2h", "action": "move", "name": "NS1.nic.xx.", "address": "192.0.2.1" }
  ],
  "seed": 3
}
