# Reviews

## 2027-01-08, at 26fd12c

### Bugs

**1. `--bridge` drops a span whose name has a tab, a line break or a direction mark, and clears the
truck.** Run this plan with `--bridge "Long Bridge"`. The second span has no rating, and its name ends
in a tab, as one pasted from a spreadsheet may.

    {"trucks": [{"name": "Lorry", "width_m": 2.5, "axle_spacings_m": [4], "front_axles": 1,
                 "empty_axle_kg": [3000, 2000],
                 "cargo": [{"name": "rice", "count": 200, "each_kg": 50, "at_m": 3}]}],
     "route": [{"name": "Long Bridge", "span_m": 6,
                "rating": {"normal": {"bending_knm": 400, "axle_kg": 12000, "width_m": 3}}},
               {"name": "Long Bridge\t", "span_m": 20}]}

- Right answer: both spans, under `Lorry at Long Bridge: DO NOT CROSS`, and exit code 1. The ticket
  says that spacing doesn't matter, NOTES.md says the same of invisible characters, and SPEC.md says
  that an unrated bridge is never declared passable. A space or U+200B in place of the tab gives that.
- The program prints `Lorry at Long Bridge: CROSS NORMALLY` with the first span alone, gives no
  warning, and exits with 0.
- It does the same for `Long\tBridge`, for a name that ends in `\r`, `\n` or `\u200e`, for one between
  `\u202a` and `\u202c`, and for `جسر النيل` with and without a final `\u200f`. Those marks can't be
  seen in an editor, and often come with pasted Arabic or Hebrew.
- If the only entry has such a mark, typing its visible name is refused with 2. And two trucks whose
  names differ in just these ways are accepted, though NOTES.md says that they are the same name.

**2. The same happens to Turkish names that differ only in case.** In that plan, name the spans
`Aşağı Köprü` and `AŞAĞI KÖPRÜ`, and run it with `--bridge "Aşağı Köprü"`.

- Right answer: both spans, DO NOT CROSS and exit code 1, since the ticket says that case doesn't
  matter, and the second name is the first in capitals.
- The program shows the first span alone, says CROSS NORMALLY and exits with 0.
- A bridge named `İzmir` isn't found by `--bridge İZMİR` either, which is refused with 2.

### For the owner to decide
Each of these was seen, and none breaks a written rule.
1. **Spans with different names.** README.md says to list each span by itself, but not to give them all
   one name. With `Long Bridge` and an unrated `Long Bridge (span 2)`, `--bridge "Long Bridge"` says
   CROSS NORMALLY and exits with 0. So it does for `St Mary's` and `St Mary’s`. Should it point out
   entries whose names nearly match?
2. **A sheet's lines aren't a safe order of loading.** Take a truck with a 4 m wheelbase, 1,000 + 2,000
   kg empty, and places for 2,000 kg at 7 m and 1,900 kg at 0 m. Given a piece of each weight, the sheet
   lists the one at 7 m first, which would lift the front axle until the other is on. Only the final
   load is checked, and the sheet doesn't say so.
3. **A truck that can't steer is cleared.** With 75 of 8,900 kg on its front axle, it gets the warning
   line, but also CROSS NORMALLY and exit code 0. A script that reads only the code sends it on.
4. **Advice at one bridge can be far more than it needs, with no word of why** (NOTES.md's open
   question). With the truck above, and axle limits of 9,000 kg at Here and 5,000 kg at Far, it says
   `To cross Here normally, remove 6,000 kg`, where 700 kg would do for Here. If Far is too narrow, it
   offers nothing. The program can't know that a truck won't go on to Far.
5. **`--bridge Weak --bridge Strong` reports on Strong alone,** and exits with 0 though Weak refuses
   the truck. Should a second `--bridge` be refused?
6. **The search is slower with many axles** than README.md's "few seconds for each piece of advice".
   One truck with eight axles and six stacks of sacks took 25 s on 25 bridges. With
   `--search-steps 10000` it took 0.2 s, and removed at most 5 kg more.

### What else was tried, and found right
- 8,000 drawn plans against a separate model in exact arithmetic that tries every unloading: the whole
  report, `--bridge` for each name, and both sheets, with full and cut-short searches. They had two to
  five axles, overhanging cargo, limits met exactly, and repeated, narrow and unrated bridges.
- 40 trucks of sacks, litres, pallets or mixed cargo on 25 bridges, each rated from a load that is known
  to cross. The advice never removed more than that load does.
- The extremes of weight, length and count, and reloading 1,000,000 pieces among 2,000 places (16 s).
- Repeated, null and oddly written fields, a byte-order mark, UTF-16, a plan cut short or given twice,
  control characters in names, odd options, a full or closed output, and the report piped back in.

## 2027-01-08, second review, at 4372675

**No new bug was found.** The code hasn't changed since the review above, so its two bugs are still
open. This review looked at the gaps that README.md and NOTES.md name, the search when it's cut short,
and the library.

### For the owner to decide
Each of these was seen, and none breaks a written rule. They are numbered on from the list above.

7. **A semi-trailer is cleared for a bridge that it overloads, with no warning.** Trucks are rigid by
   the owner's choice, but nothing stops a planner from entering this one:

       {"trucks": [{"name": "Semi", "width_m": 2.5, "axle_spacings_m": [3.6, 7, 1.3], "front_axles": 1,
                    "empty_axle_kg": [5000, 4000, 2500, 2500],
                    "cargo": [{"name": "rice", "count": 400, "each_kg": 50, "at_m": 6.5}]}],
        "route": [{"name": "Culvert", "span_m": 6,
                   "rating": {"normal": {"bending_knm": 180, "axle_kg": 11000, "width_m": 3}}}]}

   It gets CROSS NORMALLY and exit code 0, with 8,981 kg on axle 2 and 175 kN·m. With its kingpin over
   that axle, the true figures are 16,418 kg and 242 kN·m. Should a truck be refused, or get a warning,
   when two axles of one group are metres apart?
8. **`--bridge` drops a span whose name has a space missing.** With `KM 12` and an unrated `KM12`,
   `--bridge "KM 12"` says CROSS NORMALLY and exits with 0. So it does for `A-1` and `A - 1`, and for
   `长江 大桥` and `长江大桥`. A test wants `MillCreek` not to find `Mill Creek`, so this looks deliberate,
   but the ticket and README.md just say that spacing doesn't matter. Should a missing space count as
   spacing? `Γέφυρα` and `ΓΕΦΥΡΑ` differ too, as Greek capitals drop their accents, so whoever mends
   bug 2 should try those.
9. **A search that is cut short can leave behind a truck that could go.** This one needs some cargo in
   front to steer:

       {"trucks": [{"name": "Crane", "width_m": 2.5, "axle_spacings_m": [4], "front_axles": 1,
                    "empty_axle_kg": [1400, 6600],
                    "cargo": [{"name": "generator", "each_kg": 3000, "at_m": 0.8},
                              {"name": "rice", "count": 100, "each_kg": 50, "at_m": 2},
                              {"name": "flour", "count": 60, "each_kg": 25, "at_m": 4.4},
                              {"name": "beans", "count": 60, "each_kg": 25, "at_m": 4.8},
                              {"name": "salt", "count": 60, "each_kg": 20, "at_m": 5.2},
                              {"name": "soap", "count": 60, "each_kg": 10, "at_m": 5.5}]}],
        "route": [{"name": "Ford", "span_m": 16,
                   "rating": {"normal": {"bending_knm": 320, "axle_kg": 12000, "width_m": 3}}}]}

   The report says `No unloading that was tried lets it cross`, and the sheet says STAYS BEHIND. Yet
   with just 22 sacks of rice it steers and crosses normally. The program finds that if the generator
   is left out of the plan, or with `--search-steps 100000000`, which took 52 s. Should the line tell
   the planner that more steps may find one?
10. **"Less may be enough" can mean over a tonne less.** A truck has a 3.6 m wheelbase, and 6,500 +
    1,800 kg empty. It carries a 5,900 kg pump at 4.5 m, a 3,500 kg tank at 4.4 m, and sacks: 106 of
    50 kg at 1.5 m, 20 of 25 kg at 5 m, and 86, 86 and 66 of 10 kg at 3.9, 4.9 and 5.1 m. For a 16 m
    span that bears 760 kN·m and 14,000 kg an axle, it's told to remove the pump. The least is 4,290 kg,
    which is the tank and some sacks. README.md guarantees nothing here, but its figures are 20 and
    100 kg.
11. **The report's lines aren't a safe order of unloading,** like the sheet's in point 2. A truck with a
    4 m wheelbase, 3,000 + 2,000 kg empty, has a 4,000 kg tank at 0.5 m, a 7,000 kg generator at 6 m and
    1,000 kg at 3 m. For a 20 m span that bears 300 kN·m, the advice lists the tank and then the
    generator. Taking the tank off first lifts the front axle.

### What else was tried, and found right
- 3,802 drawn trucks of sacks, litres, drums and machines, each with a load that is known to cross. Many
  had a heavy end or overhanging stacks, and the search was cut short on 1,649. All got an unloading, and
  only six lost over 100 kg more than the known load (at worst 1,315 kg, as in point 10). On 1,319 of
  them `--bridge` was run too, and never asked for over 50 kg more than the whole report.
- README.md's "20 pallets or three stacks of sacks": the search finished on all of 120 such loads, 40 of
  them with pallets of equal weight.
- Trucks of two to four axles on 25 bridges, from the strongest to the weakest and back. Both ways
  removed the same weight, in at most 5 s.
- 300 sheets for 12 trucks and 25 bridges, each followed line by line and entered again as a plan. The
  verdicts, axle loads and totals matched, and reloading a second time moved nothing.
- The library, from a caller: an empty convoy, the same truck twice, an item with no pieces, no search
  steps, and a checkpoint made by hand.
- A plan through a link or a slow pipe, with CRLF or Latin-1, or nested a million deep. An empty or
  closed input, an empty NAME, and weights whose sum is beyond 64 bits. All 24 given cases pass.
