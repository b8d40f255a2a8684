# Convoy Bridge Clearance

This program tells the planner of a relief convoy whether each loaded truck may cross each bridge on a
route, and what to take off if it may not. Two trucks of equal weight can strain a short bridge very
differently. So it works out the load on each axle, finds the truck's worst position on each span, and
compares the strain with an engineer's limits. It is a library, with a small command that drives it.

## A first plan

A lorry with two axles 4 m apart carries 200 sacks of rice, 3 m behind its front axle. Its route has
one bridge, with a span of 6 m. Save this as plan.json in the project's folder:

    {
      "trucks": [{
        "name": "Lorry", "width_m": 2.5,
        "axle_spacings_m": [4], "front_axles": 1, "empty_axle_kg": [3000, 2000],
        "cargo": [{"name": "rice", "count": 200, "each_kg": 50, "at_m": 3}]
      }],
      "route": [{
        "name": "Culvert", "span_m": 6,
        "rating": {
          "normal": {"bending_knm": 120, "axle_kg": 8000, "width_m": 3},
          "alone": {"bending_knm": 150, "axle_kg": 10000, "width_m": 3}
        }
      }]
    }

Build the command, and run it on the plan:

    stet build
    tmp/main plan.json

It prints this report:

    Lorry: CROSS ALONE
      axles 5,500 + 9,500 = 15,000 kg, 2.5 m wide
      Culvert: cross alone
        worst bending 139.745 kN·m, with axle 2 at 3 m of 6 m
        over the normal limits: bending 139.745 > 120 kN·m, axle 9,500 > 8,000 kg
      To cross every bridge normally, remove 2,000 kg:
        rice: 40 of 200 (50 kg each, at 3 m)
        checked again with axles 5,000 + 8,000 = 13,000 kg:
          Culvert: cross normally

The lorry is too heavy to share the culvert with other traffic, but it may cross by itself. With 40
sacks fewer, it could cross normally. [The demo plan](demo/plan.json) is a larger example, with two
trucks that both weigh 18 tonnes. [Its report](demo/report.txt) lets only one of them cross.

Read [the limits](#limits) before you send a real truck over a bridge.

## Reading the report

A truck gets one of three verdicts on each bridge, and its heading has the worst of them.
- **Cross normally** means that it meets the engineer's limits for a truck among other traffic.
- **Cross alone** means that it only meets the limits for a truck that has the span to itself.
- **Do not cross** means that it meets neither, or that the bridge has no rating.

For each better verdict, the report then gives **advice**. That is the unloading with the fewest
kilograms that gets this verdict on every bridge, or a line that says that no unloading does. The search
for it can [run out of steps](#the-search-can-be-cut-short), and the advice then says so.

A truck can **steer** when its front group of axles bears at least 20% of its total weight, or its
own `least_front_percent`. An unloading is only offered if the lighter truck can steer, so "least" and
"no unloading" count only those. A truck that can't steer as it was entered gets a line under its
axles, such as `too light in front to steer: 1,225 of 9,000 kg is under 20%`.

The command exits with 0 if every truck may cross (some perhaps alone), 1 if any may not, 2 if the plan
is refused, and 3 if the output was lost. An option that is given twice is refused with 2, even with the
same value. If you name no file, the command reads the plan from standard input.

## Writing a plan

A plan is JSON, with a list of `trucks` and a `route` of bridges.

| A truck's field | Meaning |
|-|-|
| `name`, `width_m` | Each truck needs a name of its own. The width includes the cargo. |
| `axle_spacings_m` | These are the distances from each axle to the next, from front to rear. Within a group, each is at most 3 m. |
| `empty_axle_kg` | These are the weights on each axle with no cargo, but with fuel and crew. |
| `front_axles` | This says how many axles are in the front group: 1, or 2 for twin steering. The rest are the rear group. |
| `least_front_percent` | This is the share of its total weight that the front group needs to steer. It is a whole number from 0 to 100, or 20 if left out. With 0, steering never matters. |
| `cargo` | Each item has a `name`, `each_kg`, `count` (1 if left out) and `at_m`, which is how far the item's centre is behind the first axle. Only whole pieces are removed. With `"urgent": true`, reloading places an item first. |
| `spare` | These are the places for reloading, such as `[{"at_m": 2, "kg": 1500}]`, and may be left out. Each can take up to that many more kilograms (at least 1) at that position. |

| A bridge's field | Meaning |
|-|-|
| `name`, `span_m` | An entry is one span, measured between its supports. List each span of a longer bridge by itself, all under one name. |
| `rating` | Leave it out if there's none. Then no truck may cross. |
| `rating.normal` | This has the most `bending_knm`, `axle_kg` and `width_m` for one truck among other traffic. |
| `rating.alone` | This has the same for a truck that has the span to itself. Leave either out to forbid that kind of crossing. |

Weights are whole kilograms, and metres and kN·m have up to three decimals. To keep the arithmetic
exact, lengths go up to 1,000 m, and a truck's weight up to 1,000,000,000 kg.

### Names

Trucks' names, bridges' names and `--bridge`'s NAME are all compared in one way:
- Case doesn't matter, and nor does how an accent or a wide character was typed. I, i, İ and ı count as
  one letter.
- Tabs, line breaks and all other white space count as spaces. Several count as one, and those at
  either end as none.
- Invisible characters are ignored, including direction marks.
- The report prints a tab, a line break, a direction mark or a control character as `�`. Names that
  are alike once they're printed so are the same too.

**Give all of a bridge's spans one name.** Other accents, punctuation and a missing space make a
different name, as with `Γέφυρα` and `ΓΕΦΥΡΑ`, or `KM 12` and `KM12`.

## The report for one bridge

    tmp/main demo/plan.json --bridge "Mill Creek"

`--bridge NAME` narrows the report for whoever waves trucks onto that bridge. A section begins:

    Two-axle at Mill Creek: DO NOT CROSS
      axles 6,086 + 11,914 = 18,000 kg, 2.5 m wide
      Mill Creek: do not cross

The other bridges' lines are left out, and there is advice for each verdict that is better than the
heading's, as in `To cross Mill Creek normally, remove 2,100 kg:`. If several entries of the route
have [the same name](#names) as NAME, all are shown, and the heading has their worst verdict.

**Every other bridge that is worse for the truck** as it was entered is named before the advice, in case
it's a span of this one under another name:

      elsewhere on the route, do not cross: Long Bridge (span 2); Gorge
      elsewhere on the route, cross alone: Ford; LongBridge

Each is there once, with the name and verdict of its own `--bridge` heading, in the order in which the
route first lists them. These lines change no heading, advice or exit code.

**An unloading is still checked on every bridge of the route,** since taking off overhanging cargo
makes the far axles heavier. It has to **suit** the bridges that aren't shown: each lets the lighter
truck cross, and normally if it did before. So the advice may remove more than this bridge alone needs.
If only the other bridges stand in the way, as an unrated one always does, the report says:

    No unloading lets it cross Mill Creek normally and suits the other bridges.
      (another bridge would refuse it or give a worse verdict: see the whole report)

The command exits with 1 if any heading says DO NOT CROSS, and otherwise with 0, even if another bridge
refuses a truck. Codes 2 and 3 are as for the whole report. A NAME that matches no bridge is refused
with 2, and so is `--bridge` with `--reload`. Advice that doesn't suit the other bridges at first takes
a second search, with as many steps again.

## Reloading a convoy

    tmp/main demo/plan.json --reload alone

`--reload alone` and `--reload normally` print a loading sheet in place of the report. The goal is
that every truck crosses at least that well, and cargo that comes off one truck may go on another.
[The demo's sheet](demo/sheet.txt) is:

    Two-axle: CROSS ALONE once reloaded
      take off generator: 1 of 1 (900 kg each, at 5.6 m)
      checked again with axles 6,386 + 10,714 = 17,100 kg, 2.5 m wide:
        Mill Creek: cross alone
        Gorge: cross normally

    Three-axle: CROSS NORMALLY once reloaded
      put on generator: 1 at 2 m (900 kg each, from Two-axle at 5.6 m)
      checked again with axles 6,865 + 6,017 + 6,018 = 18,900 kg, 2.5 m wide:
        Mill Creek: cross normally
        Gorge: cross normally

    Cargo: 20,000 of 20,000 kg goes, and 0 kg is left behind

1. Each truck gives up the least unloading with which it reaches the goal and can steer, as its advice
   does, or nothing if none is needed. That includes a truck that may cross but can't steer. If none
   is found, the truck stays behind, takes nothing, and gives up all its cargo.
2. Those pieces are placed one at a time: urgent first, then heaviest first, then in the plan's order.
   Each goes to the first `spare` place where it fits, trying its own truck first, then the others in
   order, and a truck's places as listed. Unloading adds no room.
3. A piece fits if the place has room left, and the truck with it stands on all its axles, can steer,
   reaches the goal on every bridge, and weighs no more than a plan allows.
4. Pieces that are left are tried again, in the same order, until a round places none. The sheet ends
   with those, and marks the urgent ones.

The command exits with 0 if every truck and every piece goes, and otherwise with 1. Codes 2 and 3 are
as for the report, and a plan of over 1,000,000 pieces is refused too.

## Limits

### What it can judge

The program covers rigid trucks, without trailers, on simple spans. It adds nothing for impact, other
traffic or the span's own weight, so the engineer's limits have to allow for those.

**A trailer or semi-trailer can't be judged,** and a plan can't say what is articulated. So if two
neighbouring axles of the same group, front or rear, are more than 3 m apart, the whole plan is refused,
whatever the options. Exactly 3 m is accepted, and the gap between the groups doesn't count. This rule
can refuse an unusual rigid truck. It can also miss a short trailer, which is then judged as rigid and
may be cleared for a bridge that it overloads.

**A truck that can't steer may still be told to cross,** since verdicts and exit codes speak of the
bridges alone.

**A truck's width is taken as fixed,** since a plan can't say which cargo is wide. If the truck is
wider than all of some bridge's limits for a goal, a line after "No unloading" says so, and suggests
entering the truck again without that cargo.

**Names are compared pair by pair,** so two names aren't the same just because both match a third.
`KM 12` with a tab for its space is the same as `KM12` with a direction mark there, since both print as
`KM�12`. The first is also `KM 12` and the second `KM12`, which still differ. On a route with such a
chain of names, a worse span is always named as being elsewhere, but that line may not have exactly the
name and verdict of the span's own heading.

### The order of work isn't checked

**The lines of advice or of a sheet aren't a safe order of work.** Only the final load is checked, and a
truck can tip part of the way through. For example, a tank in front may be all that balances a
generator that overhangs the rear, and the advice may still list the tank first.

### The search can be cut short

The search for the least cargo to remove stops after 1,000,000 steps, or after `--search-steps N`.
That's usually enough for 20 pallets or three stacks of sacks, often for four stacks, and seldom for
more. Otherwise it offers the best that it found, checked in the same way, and says that less may be
enough.

**A search that is cut short can miss every unloading, or remove over a tonne too much.** If it finds
none, the report says "No unloading that was tried", and a sheet leaves the truck behind. More steps may
help.

Running out of steps takes a few seconds for each piece of advice, so 20 trucks of sacks can take over a
minute. With `--search-steps 10000` they take a second. The advice for sacks is then nearly as good,
but for pallets it may remove a few hundred kilograms more.

**Many axles slow the search.** One truck with eight axles and six stacks of sacks took about half a
minute on 25 bridges.

### Reloading tries one sharing

Another way to share the cargo might leave less behind. `urgent` doesn't decide what comes off a truck,
so an urgent piece can be left behind while ordinary cargo stays on.

A plan can't say which cargo is wide, so a truck that takes a piece counts as at least as wide as the
piece's own truck was entered. Nothing moves, then, from a truck that is too wide for the goal.

Each piece that moves is judged on every bridge, so moving a million takes a second or two on one
bridge, and some 12 seconds on 40.

## The library

To use it in another project, run `stet add PATH/src relief/clearance` there, where PATH is this
folder. Then import `relief/clearance`, and other modules by names such as `relief/clearance/trucks`.

Call `assess(truck, route)` in src/clearance.stet, as [demo/library.stet](demo/library.stet) does. It
returns the axle loads, each bridge's worst position and verdict, the route's verdict, and the advice.
Its `steering` has the front group's load, the total weight, the least percentage and `can_steer()`.
It fails with `WouldTip` if the cargo would lift an axle. `plans.read_plan` reads the JSON, and
`report.describe` words an answer. Only src/main.stet does any input or output.

A `Truck` can't hold what a plan may not, such as a group with axles over 3 m apart. `read_plan` fails
for one, and code that builds one panics.

For one bridge, `plans.find_checkpoint(route, name)` parts the route into that bridge's `spans` and the
`others`. `assess_at(truck, checkpoint)` in src/checkpoints.stet returns a `clearance` for the spans,
the goals that are `blocked` by the others, and the name and verdict of each worse bridge `elsewhere`.
`report.describe_at` words it.

`reload(convoy, route, goal)` in src/reloading.stet returns the loading sheet as data. It has a section
for each truck, whose `advice` says what comes off, and whose `load` has what is put on, the loaded
truck and its trip. A truck that stays behind has no load. `left_behind` has a count for each truck
and item, and `leaves_nothing()` says whether everything goes. It fails with a `Refusal` if a truck
would tip or there are too many pieces. `report.describe_sheet` words it.

## What is proved and what is only tested

A rule that is proved holds for every input, while one that is only tested is known to hold for the
inputs that were tried. `stet prove` checks the proofs, and `stet test --scripts` runs the tests.

### Proved

These hold for every call of the library that returns:
- A truck's axle loads add up exactly to its total weight in kilograms.
- No truck gets axle loads, and so none gets a verdict, if neighbouring axles of one group are over 3 m
  apart.
- Each axle is where the spacings put it. The two groups' shares balance the cargo to within half a
  kilogram, and the shares of a group's axles differ by at most a kilogram. A truck is refused as
  tipping exactly when that would leave an axle with less than 1 kg.
- No position of the truck, to any fraction of a millimetre, bends any part of the span more than the
  reported worst. That figure is less than 0.001 kN·m above a bending that really occurs, under the
  reported axle and within half a millimetre of the reported place.
- A truck gets the best kind of crossing whose limits it meets, in its bending at every position, its
  axle loads and its width. Its verdict for the route is its worst on any bridge.
- A bridge with no rating is never declared passable. Nor is a route that has one: no unloading is
  offered for it, and no reloaded truck goes on it.
- The share of weight that a truck needs to steer never changes a verdict, an axle load or a bending
  figure of the truck as it was entered.
- There is advice for each better verdict. The kilograms to remove are the difference between the
  truck's weight and the lighter truck's.

These hold for the whole route:
- The assessment says that a truck can steer exactly when its front group bears its least share.
- Unless the advice says that the search ran out of steps, it is the least unloading that reaches the
  goal and leaves a truck that can steer. If it offers none, there is none.
- Even if the search ran out of steps, an unloading is offered whenever the empty truck would reach
  the goal and can steer, and crossing alone never takes more unloading than crossing normally.

These hold at one bridge:
- The axle loads, and the verdict and figures of each span that is shown, are the same as for the
  whole route.
- Every entry of the route is either shown or judged with the others. If one of those is worse for the
  truck than the heading, `elsewhere` lists a name that counts as the same, with that verdict or a worse
  one. Whatever it lists is worse than the heading, and some entry of that name has that verdict.
- Unless the search ran out of steps, the advice is the least unloading that reaches the goal there,
  leaves a truck that can steer, and suits every entry of the route that isn't shown. If it offers
  none, there is none.

These hold for reloading:
- Nothing comes off a truck that reaches the goal and can steer as it is. Unless the search ran out of
  steps, any other truck gives up the least that will do, and only stays behind if no unloading would.
- A convoy is refused exactly when it has over 1,000,000 pieces or a truck that would tip.

These hold for the exit code, once the command has read a plan:
- It is 0 only if the limits let every truck cross, 1 only if they don't, and 2 only if a truck would
  tip.
- With `--bridge`, the same holds for the spans that were found by NAME. If none was found, it is 2.
- With `--reload`, it is 0 only if the sheet leaves no truck or piece behind, 1 only if it leaves some,
  and 2 exactly when the convoy is refused.

**Where the proofs stop.** They take the model as given: a rigid truck on two groups of axles, each
axle a point load, a width that unloading doesn't change, and the textbook's formula for a simple
span. They don't show that a call returns, or that the search finishes within its steps. They cover
the numbers that the library returns, and not the text that the command reads or prints.

### Checked on every call

The program checks these rules as it runs, and it's proved that the checks can't be skipped. An
unloading only removes cargo that is on the truck. The lighter truck, judged afresh on every bridge of
the route, gets the promised crossing and has at least its least share of weight on the front group.
Advice at one bridge promises its crossing there, and is checked to suit every other. These are checked
too, for a loading sheet:
- No piece is lost or made up: each is on one truck that goes, or is counted as left behind.
- Every truck that goes is judged afresh with its final load and width on every bridge, reaches the
  goal, can steer, and overfills no place.
- No piece is left behind that would still fit at some place on a truck that goes.

A sheet that failed one of those checks would stop the program, and so would overflow.

### Only tested

**Which names count as the same is only tested,** with every white space and invisible character in
Unicode, and every letter in both cases. A span under another name counts for neither the heading nor
the exit code of `--bridge`, even if it would refuse the truck. It's only named as being elsewhere.

These are only tested too:
- The model's formulas agree with hand calculations, separate statics and known moments for the HS20-44
  design truck.
- On the sample loads in test/stacks.py, the search finishes for three and four stacks of 100 sacks, and
  for five and eight it removes at most 20 kg more than the least. On 300 other loads of sacks, with two
  to four axles, it removes at most 100 kg more than an unloading that is known to work. A third of
  those trucks have a heavy end, which may need cargo as a counterweight, and in another third the known
  load can only just steer. Nothing guarantees that for other loads.
- The report's verdicts, figures, reasons and counts are those of the assessment, and its lines on
  steering and width appear just when they should. A separate model of the report checks that on
  generated plans.
- `--bridge` words its spans as above, and blames the other bridges exactly when only they stand in the
  way.
- The lines on bridges elsewhere are printed with each bridge once, in order, and as its own heading has
  it, where there's no chain of names.
- The line on steering is right with `--bridge`, and for a truck that stays behind.
- Reloading places the pieces in the order above and passes its checks, and the printed sheet says what
  was done. A model that places one piece at a time checks that on generated plans.
- A truck gives up just what its advice says, even if the search is cut short.
- Neither `spare` nor `urgent` changes any report.
- The rule on trailers refuses no other truck, on up to five axles that are 1.3, 3 or 3.001 m apart.
- The plan is read correctly, and the trucks' names are told apart.
- The exit code is right for a plan that can't be read, for a repeated option, for `--bridge` with
  `--reload`, and for lost output.

## Changing the program

[NOTES.md](NOTES.md) has the rules that must always hold, and the finer ones that this page leaves out.
A module's tests are beside it, as src/names.tests is beside src/names.stet. Options and exit codes are
tested in main.tests. The subjects that span several modules have these files in src/:

| Subject | Tests |
|-|-|
| `--bridge`, and its lines on the other bridges | one_bridge.tests and elsewhere.tests |
| The sheet that `--reload` prints | sheets.tests |
| Steering | steering.tests |
| Trailers | trailers.tests |
| How near a search comes when it's cut short | short_searches.tests |

The tests share the trucks and bridges in samples.tests. The slow models in report_model.tests and
sheet_model.tests are kept apart from the code that they check. The scripts in test/ run the built
program.
