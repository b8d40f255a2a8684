# Notes

## Open questions for the owner
1. Should names that only print alike stay the same name? `KM 12` with a tab for its space is the same
   as `KM12` with a direction mark there, since both print as `KM�12` and names that matched before have
   to match still. The first is also `KM 12` and the second `KM12`, which have to differ. So today each
   pair of names is compared by itself, and two names aren't the same just because both match a third.
   On a route with such a chain of names, a worse span is still named as being elsewhere, but the line
   may not have just the name and verdict of its own heading.

## Rules that must always hold
1. A truck's axle loads add up exactly to its total weight in kilograms.
2. A bridge with no rating is never declared passable.
3. No position of a truck bends a span more than the worst that is reported, and that worst occurs
   under the axle and at the place that are reported.
4. A truck is never told to cross, normally or alone, over one of the engineer's limits for that
   kind of crossing, and is never refused a crossing whose limits it meets.
5. Any suggested unloading is checked again against every bridge on the route before it is offered.
6. A suggestion only removes cargo that is on the truck.
7. The axle loads balance the cargo by the lever rule.
8. A truck gets advice for each better verdict. Unless the advice says that the search ran out of
   steps, it offers the least unloading that both reaches the goal and can steer, or there is none.
   With `--bridge`, the verdict and the goal are that bridge's, and only unloadings that pass rule 5
   count: each other bridge lets the lighter truck cross, and no worse than as it was entered.
9. The report and the exit code say what the assessment found, or with `--reload`, the sheet. With
   `--bridge`, they say what it found at that bridge.
10. Steering never changes a verdict, an axle load or a bending figure.
11. No advice ever leaves a truck with less than its least share of weight on the front group.
12. Reloading loses no piece and makes none up: each is on one truck that goes, or is listed as left
    behind.
13. Every truck that goes has been checked again with its final load and width on every bridge,
    reaches the goal, can steer, and overfills no place.
14. No piece is left behind that would still fit somewhere.
15. Without `--reload`, neither `spare` nor `urgent` changes any answer.
16. A bridge's verdict and figures are the same with `--bridge` as without it.
17. Without `--bridge`, the report and the sheet cover every bridge on the route.
18. No truck gets a verdict if neighbouring axles of one group are over 3 m apart.
19. With `--bridge`, every bridge on the route that is worse for a truck than its heading is named in
    its section, however the names were typed. That changes no heading, advice or exit code.

## Other rules
- The engineer gives two sets of limits, both for one truck: `normal`, which has to leave room for
  the other traffic on the span, and `alone`. No factor is added to either.
- A truck is rigid, on a front and a rear group of axles, and the axles of a group take equal parts
  of the group's share.
- A truck that is refused as a trailer is named by its position, counting from 0, as in `trucks[1]`.
- Only whole pieces are removed. The least unloading is the one with the fewest kilograms, whether or
  not they're urgent.
- The search takes up to 1,000,000 steps by default, though fewer would be far quicker.
- A truck can steer when its front group bears at least its least share of the weight as it's then
  loaded, compared exactly. Advice is only given for a better verdict, so a truck that can't steer
  but may cross normally gets none in the report. A loading sheet does unload it.
- A truck that is exactly at a limit meets it.
- A rating whose `normal` limit is above its `alone` limit is refused, as they're probably swapped.
- The rear group's share of the cargo is rounded to the nearest kilogram, and the front group takes
  the rest. Within a group, odd kilograms go to the rearmost axles.
- Bending uses standard gravity, 9.80665 m/s², and is rounded up to 0.001 kN·m.
- Even if the search runs out of steps, crossing alone never takes more unloading than crossing
  normally. An unloading that was found for one goal is also offered for the other, if it reaches
  that goal and is less.
- Unloading never moves the cargo that stays.
- Items have no widths. The line on width follows "No unloading" exactly when some bridge has limits
  for that goal and the truck is wider than all of them, even if something else is in the way too.
  For crossing normally those are its normal limits, and for at least alone whichever sets it has.
- A plan is refused whole if it has an unknown field, no truck, no bridge, or two trucks with the
  same name. A bridge may be listed twice, as on a round trip.
- Letters of different alphabets make different names, even a Latin A and a Cyrillic one.
- White space in a name is what Unicode calls so. Any other control character counts as U+FFFD.
- A truck whose cargo would leave an axle with less than 1 kg is taken as a mistake in the plan. The
  command then gives no verdicts at all, and no loading sheet.
- A spare place has the same bounds as cargo, in kilograms and position. A plan that breaks them is
  refused even without `--reload`.
- The limit of 1,000,000 pieces for reloading counts all the plan's pieces, even those that stay put.
- A piece that is put on a truck never moves again, and a truck that stays behind isn't tried with
  another's cargo as a counterweight.
- A sheet's "take off" lines are in the plan's order, and so is what's left behind. Its "put on" lines
  are by place and then in the plan's order, one for each place and item, even if two places have the
  same position. Counts of pieces have no commas, as in the report.
- A sheet only mentions a search that ran out of steps if something comes off that truck.
- With `--bridge`, the line on width only counts that bridge's limits.
- `--bridge` with `--reload` is refused before the plan is read, and so is an option that is given twice.
  `--help` prints the help however often it's given.
