# Notes

## Rules that must always hold
1. A truck's axle loads add up exactly to its total weight in kilograms, and balance its cargo by the
   lever rule. A truck gets no verdict if neighbouring axles of one group are over 3 m apart.
2. A bridge with no rating is never declared passable.
3. No position of a truck bends a span more than the worst that is reported, and that worst occurs
   under the axle and at the place that are reported.
4. A truck is never told to cross, normally or alone, over one of the engineer's limits for that
   kind of crossing, and is never refused a crossing whose limits it meets, even if it can't steer.
5. A truck gets advice for each better verdict. An unloading is only offered if it removes cargo that
   is on the truck, leaves the truck able to steer, and has been checked again against every bridge on
   the route. Unless the advice says that the search ran out of steps, it offers the least such
   unloading that reaches the goal, or there is none. With `--bridge`, the verdict and the goal are that
   bridge's, and each other bridge has to let the lighter truck cross, no worse than as it was entered.
6. Reloading loses no piece and makes none up: each is on one truck that goes, or is listed as left
   behind. No piece is left behind that would still fit somewhere.
7. Every truck that goes has been checked again with its final load and width on every bridge,
   reaches the goal, can steer, and overfills no place.
8. The report, the sheet and the exit code say what was found on the whole route, or with `--bridge`,
   at that bridge. Every other bridge that is worse for a truck than its `--bridge` heading is named in
   its section, however the names were typed.

## Other rules
Plans and options:
- A plan is refused whole if it has an unknown field, no truck, no bridge, or two trucks with the
  same name. A bridge may be listed twice, as on a round trip.
- A rating whose `normal` limit is above its `alone` limit is refused, as they're probably swapped.
- A truck that is refused as a trailer is named by its position, counting from 0, as in `trucks[1]`.
- A truck whose cargo would leave an axle with less than 1 kg is taken as a mistake in the plan. The
  command then gives no verdicts at all, and no loading sheet.
- A spare place has the same bounds as cargo, in kilograms and position. A plan that breaks them is
  refused even without `--reload`.
- In a name, white space is what Unicode calls so, and any other control character counts as U+FFFD.
  Letters of different alphabets make different names, even a Latin A and a Cyrillic one.
- `--bridge` with `--reload` is refused before the plan is read, and so is an option that is given twice.
  `--help` prints the help however often it's given.

Figures:
- A truck that is exactly at a limit meets it, and so does one that has exactly its least share in front.
- The rear group's share of the cargo is rounded to the nearest kilogram, and the front group takes
  the rest. The axles of a group take equal parts of its share, and odd kilograms go to the rearmost.
- Bending uses standard gravity, 9.80665 m/s², and is rounded up to 0.001 kN·m.

Advice:
- A truck that can't steer but may cross normally gets no advice in the report.
- An unloading that was found for one goal is also offered for the other, if it reaches that goal and
  is less.
- Unloading never moves the cargo that stays.
- The line on width follows "No unloading" even if something else is in the way too. A bridge's limits
  for crossing normally are its normal ones, and for at least alone whichever sets it has. A bridge
  with no limits for the goal doesn't count, and with `--bridge`, nor do the other bridges.

Loading sheets:
- The limit of 1,000,000 pieces counts all the plan's pieces, even those that stay put.
- A piece that is put on a truck never moves again, and a truck that stays behind isn't tried with
  another's cargo as a counterweight.
- The "take off" lines are in the plan's order, and so is what's left behind. The "put on" lines are by
  place and then in the plan's order, one for each place and item, even if two places have the same
  position. Counts of pieces have no commas, as in the report.
- A sheet only mentions a search that ran out of steps if something comes off that truck.
