# Notes

## Open questions for the owner
None.

## Rules that must always hold
1. A truck's axle loads add up exactly to its total weight in kilograms.
2. A bridge with no rating is never declared passable.
3. No position of a truck bends a span more than the worst that is reported, and that worst occurs
   under the axle and at the place that are reported.
4. A truck is never told to cross, normally or alone, over one of the engineer's limits for that
   kind of crossing, and is never refused a crossing whose limits it meets.
5. Any suggested unloading is checked again against every bridge on the route before it is offered.
6. A suggestion only removes cargo that is on the truck.
7. The axle loads balance the cargo by the lever rule.
8. A truck gets advice for each better verdict. Unless the advice says that the search ran out of
   steps, it offers the least unloading that both reaches the goal and can steer, or there is none.
9. The report and the exit code say what the assessment found.
10. Steering never changes a verdict, an axle load or a bending figure.
11. No advice ever leaves a truck with less than its least share of weight on the front group.

## Other rules
- The engineer gives two sets of limits, both for one truck: `normal`, which has to leave room for
  the other traffic on the span, and `alone`. No factor is added to either.
- A truck is rigid, on a front and a rear group of axles, and the axles of a group take equal parts
  of the group's share. A plan can't say that a truck is a semi-trailer, so one is judged as rigid.
- Only whole pieces are removed. All cargo is equally urgent, so the least unloading is the one with
  the fewest kilograms.
- The search takes up to 1,000,000 steps by default, though fewer would be far quicker.
- A truck can steer when its front group bears at least its least share of the weight as it's then
  loaded, compared exactly. Advice is only given for a better verdict, so a truck that can't steer
  but may cross normally gets none.
- A truck that is exactly at a limit meets it.
- A rating whose `normal` limit is above its `alone` limit is refused, as they're probably swapped.
- The rear group's share of the cargo is rounded to the nearest kilogram, and the front group takes
  the rest. Within a group, odd kilograms go to the rearmost axles.
- Bending uses standard gravity, 9.80665 m/s², and is rounded up to 0.001 kN·m.
- Even if the search runs out of steps, crossing alone never takes more unloading than crossing
  normally. An unloading that was found for one goal is also offered for the other, if it reaches
  that goal and is less.
- Unloading never moves the cargo that stays.
- Items have no widths. The line on width follows "No unloading" exactly when some bridge has limits
  for that goal and the truck is wider than all of them, even if something else is in the way too.
  For crossing normally those are its normal limits, and for at least alone whichever sets it has.
- A plan is refused whole if it has an unknown field, no truck, no bridge, or two trucks with the
  same name. A bridge may be listed twice, as on a round trip.
- Names are the same if they differ only in case, spacing, invisible characters or how a character
  was typed. Letters of different alphabets differ, even a Latin A and a Cyrillic one.
- A truck whose cargo would leave an axle with less than 1 kg is taken as a mistake in the plan. The
  command then gives no verdicts at all.
