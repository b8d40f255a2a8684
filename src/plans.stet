// A convoy and its route, as a planner writes them in JSON.
pub module

import json { Json }
import printf { replace_control_chars }
import unicode
import ./bridges { Bridge }
import ./checkpoints { Checkpoint }
import ./routes { Route }
import ./trucks { Truck }

pub data Plan { trucks: Convoy, route: Route }

// A driver mustn't be able to take another truck's verdict for their own.
pub type Convoy = List<Truck>
  where it.size > 0, "must have at least one truck",
    has_distinct_names(it), "must all have different names"

Plan is Json

// Unknown fields are refused, since a misspelled "count" would make a truck seem lighter.
pub fn read_plan(source: [u8]) -> Plan fails json.Error { json.decode_strict<Plan>(source) }

// Matches the name as trucks' names are compared. This is none if no bridge has it.
pub fn find_checkpoint(route: Route, name: Str) -> Checkpoint? {
  // No bridge is lost, so an unloading is checked on all of them, and none is made up.
  claim if result is some(checkpoint) {
    every bridge: Bridge {
      route.has(bridge) == (checkpoint.spans.has(bridge) or checkpoint.others.has(bridge))
    }
  }

  wanted = as_read(name)
  spans = route.filter(bridge => as_read(bridge.name) == wanted)
  if spans.is_empty() { return none }
  Checkpoint { spans, others: route.filter(bridge => as_read(bridge.name) != wanted) }
}

fn has_distinct_names(trucks: [Truck]) -> Bool {
  Set.of(trucks.map(truck => as_read(truck.name))).size == trucks.size
}

// What a driver reads of a name in the report. That leaves out its case, its spacing, anything
// invisible, and how an accent or a wide character was typed.
fn as_read(name: Str) -> Text {
  visible = unicode.split_where(replace_control_chars(name), c => unicode.is_default_ignorable(c))
  unicode.name_key(unicode.words(unicode.nfkc(visible.join(""))).join(" "))
}
