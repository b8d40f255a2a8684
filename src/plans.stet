// A convoy and its route, as a planner writes them in JSON.
pub module

import json { Json }
import ./bridges { Bridge }
import ./checkpoints { Checkpoint }
import ./names { are_distinct, keys_of }
import ./routes { Route }
import ./trucks { Truck }

pub data Plan { trucks: Convoy, route: Route }

// A driver mustn't be able to take another truck's verdict for their own.
pub type Convoy = List<Truck>
  where it.size > 0, "must have at least one truck",
    are_distinct(it.map(truck => truck.name)), "must all have different names"

Plan is Json

// Unknown fields are refused, since a misspelled "count" would make a truck seem lighter.
pub fn read_plan(source: [u8]) -> Plan fails json.Error { json.decode_strict<Plan>(source) }

// Matches the name as trucks' names are compared. This is none if no bridge has it.
pub fn find_checkpoint(route: Route, name: Str) -> Checkpoint? {
  // No bridge is lost, so an unloading is checked on all of them, and none is made up.
  claim if result is some(checkpoint) {
    every bridge: Bridge {
      route.has(bridge) == (checkpoint.spans.has(bridge) or checkpoint.others.has(bridge))
    }
  }

  wanted = keys_of(name)
  spans = route.filter(bridge => keys_of(bridge.name).matches(wanted))
  if spans.is_empty() { return none }
  Checkpoint { spans, others: route.filter(bridge => not keys_of(bridge.name).matches(wanted)) }
}
