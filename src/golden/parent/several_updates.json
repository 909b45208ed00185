{
  "records": [
    { "name": "ns1.nic.xx", "address": "192.0.2.1", "lifetime": "1h" },
    { "name": "ns1.nic.xx", "address": "2001:db8:1::1", "lifetime": "1h" },
    { "name": "ns2.nic.xx", "address": "192.0.2.2", "lifetime": "1h" }
  ],
  "servers": [
    { "name": "capital", "update_delay": "5s" },
    { "name": "island", "update_delay": "40m" }
  ],
  "parent": { "names": ["NS1.nic.xx.", "ns1.nic.xx"], "lifetime": "1d", "update_delay": "6h" },
  "resolver_groups": [
    { "name": "ISPs", "resolvers": 10, "lookups_per_hour": 0 }
  ],
  "timetable": [
    { "at": "1d", "action": "move", "name": "ns1.nic.xx", "address": "198.51.100.1" },
    { "at": "1d", "action": "move", "name": "ns1.nic.xx", "address": "2001:db8:2::1" },
    { "at": "1d", "action": "move", "name": "ns2.nic.xx", "address": "198.51.100.2" },
    { "at": "1d12h", "action": "update_parent", "name": "ns1.nic.xx", "type": "A" },
    { "at": "2d", "action": "move", "name": "ns1.nic.xx", "address": "203.0.113.1" },
    { "at": "2d", "action": "set_lifetime", "name": "ns1.nic.xx", "type": "A", "lifetime": "1d" },
    { "at": "2d", "action": "move", "name": "ns1.nic.xx", "address": "2001:db8:3::1" },
    { "at": "2d", "action": "update_parent", "name": "ns1.nic.xx" },
    { "at": "2d12h", "action": "update_parent", "name": "ns1.nic.xx" },
    { "at": "2d18h", "action": "retire", "address": "192.0.2.1" },
    { "at": "2d", "action": "retire", "address": "192.0.2.2" },
    { "at": "3d5h59m59s", "action": "retire", "address": "198.51.100.1" },
    { "at": "4d", "action": "retire", "address": "2001:db8:1::1" },
    { "at": "3d", "action": "retire", "address": "2001:db8:2::1" }
  ],
  "lifetimes_to_try": ["5m"],
  "duration": "5d"
}
