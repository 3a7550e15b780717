// Writes config.json. Each call changes one field, so their order doesn't matter.
import json
import server/scenarios { peer_address, read_file, write_file }

const example_config: Str = embed "../../example/config.json"

// Returns the example's config, with the fake counties' addresses.
pub fn config_text() -> Text {
  example_config
    .replace("http://127.0.0.1:8700/alder", peer_address("alder"))
    .replace("http://127.0.0.1:8700/birch", peer_address("birch"))
}

type Fields = Map<Text, json.RawJson>

fn edit_config(change: fn(edit Fields)) {
  text = read_file("config.json") else panic("there's a config")
  var fields = json.try_decode<Fields>(text) else panic("the config is an object")
  change(edit fields)
  write_file("config.json", json.encode(fields))
}

// Sets one field of the config to some JSON, and leaves the others as they are.
pub fn declare(field: Str, value: Str) {
  written = json.try_decode<json.RawJson>(value) else panic("the value is JSON")
  edit_config(fields => fields[field] = written)
}

pub fn undeclare(field: Str) {
  edit_config(fields => fields.retain((name, _) => name != field))
}

fn declare_list(field: Str, items: [Text]) { declare(field, "[{items.join(", ")}]") }

pub fn declare_agreements(agreements: [Text]) { declare_list("agreements", agreements) }

pub fn declare_stretches(stretches: [Text]) { declare_list("stretches", stretches) }

pub fn declare_fill_gaps(most: Int) { declare("fill_gaps", "{most}") }

// Each is a former name in Millton, and its current one.
pub fn declare_renames(renames: [(Text, Text)]) {
  declare_renames_in_towns(renames.map(((former, current)) => ("Millton", former, current)))
}

pub fn declare_renames_in_towns(renames: [(Text, Text, Text)]) {
  declare_list("former_names", renames.map(((town, former, current)) => {
    "\{\"town\": \"{town}\", \"former\": \"{former}\", \"current\": \"{current}\"}"
  }))
}

// ## What a config can hold

// It's on the side that `from` is on.
pub fn agreement(
  id: Str,
  street: Str,
  from: Int,
  to: Int,
  station: Str = "birch/3",
  instead_of: Str = "alder/1",
  town: Str = "Millton",
) -> Text {
  """
    \{"id": "{id}", "town": "{town}", "street": "{street}", "side": "{["even", "odd"][from % 2]}",
     "from": {from}, "to": {to}, "station": "{station}", "instead_of": ["{instead_of}"]}
    """
}

pub fn stretch(id: Str, from: Int, to: Int, joined_names: [Text], side: Str = "odd") -> Text {
  """
    \{"id": "{id}", "side": "{side}", "from": {from}, "to": {to},
     "names": [{joined_names.join(", ")}]}
    """
}

// Names for a stretch.
pub const main_street = `{"town": "Millton", "street": "Main St"}`
pub const line_road = `{"town": "Millton", "street": "County Line Rd"}`
pub const county_road = `{"town": "Fairview", "street": "CR 12"}`
pub const king_boulevard = `{"town": "Millton", "street": "King Blvd"}`
pub const mill_road = `{"town": "Millton", "street": "Mill Road"}`

pub fn for_callers(name: Str) -> Text { name.replace("}", `, "callers_only": true}`) }

pub const two_stations = `["alder/1", "birch/3"]`
pub const one_border_twice = `[["Millton", "Fairview"], ["FAIRVIEW", "Millton"]]`
