// Scenarios that several modules' tests share.
import ./scenario { Scenario }
import ./scenario_file

// Each field is the inside of one of the file's lists, apart from `round_to`, and `parent` and
// `settings`, which are whole members, each with a comma after it.
pub data Sample {
  settings: Text = "",
  round_to: Int? = none,
  parent: Text = "",
  records: Text = `{"name": "ns.xx", "address": "192.0.2.1", "lifetime": 600}`,
  servers: Text = `{"name": "home", "update_delay": 0}, {"name": "away", "update_delay": 30}`,
  groups: Text = `{"name": "all", "resolvers": 50, "lookups_per_hour": 120}`,
  timetable: List<Text> = [],
}

pub fn Sample.json(self) -> Text {
  rounding = @round_to.map(seconds => "\"round_to\": {seconds},") else ""
  """
    \{{@settings}{rounding}{@parent}
    "records": [{@records}],
    "servers": [{@servers}],
    "resolver_groups": [{@groups}],
    "timetable": [{@timetable.join(", ")}]}
    """
}

pub fn Sample.scenario(self) -> Scenario { scenario_file.parse(@json()) }

// The `records` of a name that has both kinds.
pub const dual_stack = """
  \{"name": "ns.xx", "address": "192.0.2.1", "lifetime": "10m", "share": 3},
  \{"name": "ns.xx", "address": "2001:db8::1", "lifetime": "1h"}
  """

pub fn move(at: Int, address: Str, name: Str = "ns.xx") -> Text {
  "\{\"at\": {at}, \"action\": \"move\", \"name\": \"{name}\", \"address\": \"{address}\"}"
}

// With no `type`, a step is for both of a name's records.
fn name_and_type(name: Str, type: Str?) -> Text {
  "\"name\": \"{name}\"" + if type is some(label) { ", \"type\": \"{label}\"" } else { "" }
}

pub fn set_lifetime(at: Int, lifetime: Int, name: Str = "ns.xx", type: Str? = none) -> Text {
  record = name_and_type(name, type)
  "\{\"at\": {at}, \"action\": \"set_lifetime\", {record}, \"lifetime\": {lifetime}}"
}

pub fn retire(at: Int, address: Str) -> Text {
  "\{\"at\": {at}, \"action\": \"retire\", \"address\": \"{address}\"}"
}

pub fn update_parent(at: Int, name: Str = "ns.xx", type: Str? = none) -> Text {
  "\{\"at\": {at}, \"action\": \"update_parent\", {name_and_type(name, type)}}"
}

// `names` is the inside of its list.
pub fn parent_zone(lifetime: Int, update_delay: Int, names: Str = `"ns.xx"`) -> Text {
  "\"parent\": \{\"names\": [{names}], \"lifetime\": {lifetime}, \"update_delay\": {update_delay}},"
}
