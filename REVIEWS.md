# Reviews

## 2027-01-08, at 26fd12c

### Bugs

**1. `--bridge` drops a span whose name has a tab, a line break or a direction mark, and clears the
truck.** Run this plan with `--bridge "Long Bridge"`. The second span has no rating, and its name ends
in a tab, as one pasted from a spreadsheet may.

    {"trucks": [{"name": "Lorry", "width_m": 2.5, "axle_spacings_m": [4], "front_axles": 1,
                 "empty_axle_kg": [3000, 2000],
                 "cargo": [{"name": "rice", "count": 200, "each_kg": 50, "at_m": 3}]}],
     "route": [{"name": "Long Bridge", "span_m": 6,
                "rating": {"normal": {"bending_knm": 400, "axle_kg": 12000, "width_m": 3}}},
               {"name": "Long Bridge\t", "span_m": 20}]}

- Right answer: both spans, under `Lorry at Long Bridge: DO NOT CROSS`, and exit code 1. The ticket
  says that spacing doesn't matter, NOTES.md says the same of invisible characters, and SPEC.md says
  that an unrated bridge is never declared passable. A space or U+200B in place of the tab gives that.
- The program prints `Lorry at Long Bridge: CROSS NORMALLY` with the first span alone, gives no
  warning, and exits with 0.
- It does the same for `Long\tBridge`, for a name that ends in `\r`, `\n` or `\u200e`, for one between
  `\u202a` and `\u202c`, and for `جسر النيل` with and without a final `\u200f`. Those marks can't be
  seen in an editor, and often come with pasted Arabic or Hebrew.
- If the only entry has such a mark, typing its visible name is refused with 2. And two trucks whose
  names differ in just these ways are accepted, though NOTES.md says that they are the same name.

**2. The same happens to Turkish names that differ only in case.** In that plan, name the spans
`Aşağı Köprü` and `AŞAĞI KÖPRÜ`, and run it with `--bridge "Aşağı Köprü"`.

- Right answer: both spans, DO NOT CROSS and exit code 1, since the ticket says that case doesn't
  matter, and the second name is the first in capitals.
- The program shows the first span alone, says CROSS NORMALLY and exits with 0.
- A bridge named `İzmir` isn't found by `--bridge İZMİR` either, which is refused with 2.

### For the owner to decide
Each of these was seen, and none breaks a written rule.
1. **Spans with different names.** README.md says to list each span by itself, but not to give them all
   one name. With `Long Bridge` and an unrated `Long Bridge (span 2)`, `--bridge "Long Bridge"` says
   CROSS NORMALLY and exits with 0. So it does for `St Mary's` and `St Mary’s`. Should it point out
   entries whose names nearly match?
2. **A sheet's lines aren't a safe order of loading.** Take a truck with a 4 m wheelbase, 1,000 + 2,000
   kg empty, and places for 2,000 kg at 7 m and 1,900 kg at 0 m. Given a piece of each weight, the sheet
   lists the one at 7 m first, which would lift the front axle until the other is on. Only the final
   load is checked, and the sheet doesn't say so.
3. **A truck that can't steer is cleared.** With 75 of 8,900 kg on its front axle, it gets the warning
   line, but also CROSS NORMALLY and exit code 0. A script that reads only the code sends it on.
4. **Advice at one bridge can be far more than it needs, with no word of why** (NOTES.md's open
   question). With the truck above, and axle limits of 9,000 kg at Here and 5,000 kg at Far, it says
   `To cross Here normally, remove 6,000 kg`, where 700 kg would do for Here. If Far is too narrow, it
   offers nothing. The program can't know that a truck won't go on to Far.
5. **`--bridge Weak --bridge Strong` reports on Strong alone,** and exits with 0 though Weak refuses
   the truck. Should a second `--bridge` be refused?
6. **The search is slower with many axles** than README.md's "few seconds for each piece of advice".
   One truck with eight axles and six stacks of sacks took 25 s on 25 bridges. With
   `--search-steps 10000` it took 0.2 s, and removed at most 5 kg more.

### What else was tried, and found right
- 8,000 drawn plans against a separate model in exact arithmetic that tries every unloading: the whole
  report, `--bridge` for each name, and both sheets, with full and cut-short searches. They had two to
  five axles, overhanging cargo, limits met exactly, and repeated, narrow and unrated bridges.
- 40 trucks of sacks, litres, pallets or mixed cargo on 25 bridges, each rated from a load that is known
  to cross. The advice never removed more than that load does.
- The extremes of weight, length and count, and reloading 1,000,000 pieces among 2,000 places (16 s).
- Repeated, null and oddly written fields, a byte-order mark, UTF-16, a plan cut short or given twice,
  control characters in names, odd options, a full or closed output, and the report piped back in.
