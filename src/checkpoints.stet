// Judges a truck at one bridge of a route, for whoever waves trucks onto it.
pub module

import ./bridges { Bridge }
import ./routes { Route }

// A route, as it's seen from one of its bridges.
pub data Checkpoint {
  spans: Route,          // that bridge's entries, in the route's order
  others: List<Bridge>,  // the rest of the route
}

pub fn Checkpoint.name(self) -> Str { @spans[0].name }
