import unicode
import ./bridges { Bridge }
import ./samples { crate, lorry, unrated }
import ./trucks { Place }

const truck = `{"name": "lorry", "width_m": 2.5, "axle_spacings_m": [4], "front_axles": 1, `
  + `"empty_axle_kg": [3000, 2000], "cargo": [{"name": "crate", "each_kg": 900, "at_m": 3.25}]}`

const limits = `"normal": {"bending_knm": 70, "axle_kg": 8000, "width_m": 3}, `
  + `"alone": {"bending_knm": 90.5, "axle_kg": 9000, "width_m": 3.5}`

const bridge = `{"name": "culvert", "span_m": 6, "rating": {` + limits + `}}`
const valid = `{"trucks": [` + truck + `], "route": [` + bridge + `]}`

fn refusal(from: Str, to: Str) -> Text {
  _ = read_plan(valid.replace(from, to)) catch e { return "{e.path}: {e.reason}" }
  "accepted"
}

test "a plan is read" {
  plan = read_plan(valid)
  expect plan.trucks == [lorry([crate(900, 3.25)])]
  expect plan.route[0].rating?.alone?.bending_knm == 90.5
}

test "a rating that's left out or null means that there is none" {
  rating = each("", `, "rating": null`)
  plan = read_plan(valid.replace(`, "rating": {` + limits + `}`, rating))
  expect plan.route[0].rating is none
}

test "a truck that makes no sense is refused" {
  expect refusal("[4]", "[4, 1]")
    == "trucks[0]: must have one more weight in empty_axle_kg than it has axle_spacings_m"
  expect refusal("[4]", "[0]") == "trucks[0].axle_spacings_m[0]: must be 0.001 to 1000"
  expect refusal(`"front_axles": 1`, each(`"front_axles": 0`, `"front_axles": 2`))
    == "trucks[0]: must have at least one front and one rear axle"
  expect refusal("900,", "-900,") == "trucks[0].cargo[0].each_kg: must be 1 to 1000000000"
  expect refusal("3.25", "3.2501")
    == "trucks[0].cargo[0].at_m: must have at most 3 digits after the point"
  expect refusal(`"each_kg"`, `"cuont": 9, "each_kg"`).contains("cuont isn't allowed here")
}

test "a truck is refused as a trailer exactly when one group has a gap of over 3 m" {
  gaps_m = List.filled_by(each(1..5), _ => each("1.3", "3", "3.001"))
  front_axles = each(1..gaps_m.size + 1)
  layout = `[`
    + gaps_m.join(", ")
    + `], "front_axles": `
    + "{front_axles}"
    + `, "empty_axle_kg": [`
    + "3000, ".repeat(gaps_m.size)
  answer = refusal(`[4], "front_axles": 1, "empty_axle_kg": [3000, `, layout)

  (front, rear) = (gaps_m[..front_axles - 1], gaps_m[front_axles..])
  if front.has("3.001") or rear.has("3.001") {
    expect answer.starts_with("trucks[0]: ") and answer.contains("trailer")
  } else {
    expect answer == "accepted"
  }
}

test "a truck's least front share is 20%, unless it gives a whole number from 0 to 100" {
  expect read_plan(valid).trucks[0].least_front_percent == 20
  percent = each(0, 35, 100)
  plan = read_plan(valid.replace(`"cargo"`, `"least_front_percent": ` + "{percent}" + `, "cargo"`))
  expect plan.trucks[0].least_front_percent == percent
}

test "any other least front share is refused by name" {
  value = each("101", "-1", "20.5", "1e30", `"20"`, "null", "true", "[20]")
  expect refusal(`"cargo"`, `"least_front_percent": ` + value + `, "cargo"`)
    .starts_with("trucks[0].least_front_percent: ")
}

test "a truck may list spare places, and an item may be urgent" {
  plain = read_plan(valid).trucks[0]
  expect plain.spare.is_empty() and not plain.cargo[0].urgent

  source = valid
    .replace(`"cargo"`, `"spare": [{"at_m": -0.5, "kg": 1}], "cargo"`)
    .replace(`"each_kg"`, `"urgent": true, "each_kg"`)
  marked = read_plan(source).trucks[0]
  expect marked.spare == [Place { at_m: -0.5, kg: 1 }] and marked.cargo[0].urgent
}

test "a spare place or an urgency that makes no sense is refused by name" {
  place = each(`{"at_m": 2, "kg": 0}`, `{"at_m": 2, "kg": 1.5}`, `{"at_m": 2}`, `{"kg": 5}`)
  expect refusal(`"cargo"`, `"spare": [` + place + `], "cargo"`).starts_with("trucks[0].spare[0].")
  expect refusal(`"each_kg"`, `"urgent": "yes", "each_kg"`)
    .starts_with("trucks[0].cargo[0].urgent: ")
}

test "a total weight that would overflow is refused" {
  huge = `{"name": "x", "count": 1000000000, "each_kg": 1000000000, "at_m": 0}, `
  expect refusal(`"cargo": [`, `"cargo": [` + huge.repeat(20))
    == "trucks[0]: must weigh at most 1,000,000,000 kg"
}

test "a bridge that makes no sense is refused" {
  expect refusal(`"span_m": 6`, `"span_m": 6000`) == "route[0].span_m: must be 0.001 to 1000"
  expect refusal(limits, "") == "route[0].rating: must have normal or alone limits"
  expect refusal("70", "0") == "route[0].rating.normal.bending_knm: must be above 0"
  expect refusal(`"axle_kg": 8000, `, "") == "route[0].rating.normal.axle_kg: is needed"
  (from, to) = each(("90.5", "69.999"), ("9000", "7999"), ("3.5", "2.999"))
  expect refusal(from, to) == "route[0].rating: must not have a normal limit above its alone limit"
}

test "a plan needs a bridge, and trucks that can be told apart" {
  expect refusal(bridge, "") == "route: must have at least one bridge"
  expect refusal(truck, "") == "trucks: must have at least one truck"
  expect refusal(truck, "{truck}, {truck}") == "trucks: must all have different names"
}

fn is_accepted(first_name: Str, second_name: Str) -> Bool {
  trucks = [first_name, second_name].map(name => truck.replace(`"lorry"`, json.quote(name)))
  answer = refusal(truck, trucks.join(", "))
  expect answer == "accepted" or answer == "trucks: must all have different names"
  answer == "accepted"
}

test "two trucks whose names look the same in the report are refused" {
  (first, second) = each(
    ("Truck 1", "Truck 1 "),
    ("Truck 1", "Truck\u{a0}1"),
    ("Truck 1", "Truck 1\u{200b}"),
    ("B\u{e9}ni", "Be\u{301}ni"),
    ("Truck\t1", "Truck\n1"),
  )

  expect not is_accepted(first, second)
}

// One word of a name, and how it was typed. Each row has the ways to type one word.
data TypedWord { word: u8, spelling: u8, gap: u8 }

const spellings: List<List<Text>> = [
  ["lorry", "LORRY", "Lor\u{ad}ry", "lorry\u{200b}", "\u{feff}lorry"],
  ["b\u{e9}ni", "be\u{301}ni", "B\u{c9}NI", "be\u{200d}\u{301}ni"],
  ["beni", "Beni"],
  ["1", "\u{ff11}", "1\u{fe0f}"],
  ["11", "1\u{2060}1"],
  ["a\tb", "a\nb", "a\u{200f}b", "a\u{fffd}b"],  // The report prints all of these alike.
]

const gaps: List<Text> = [" ", "  ", "\u{a0}", "\u{3000}", " \u{200b} "]

fn TypedWord.row(self) -> Int { Int(@word) % spellings.size }

fn typed_name(words: [TypedWord], is_padded: Bool) -> Text {
  var name = ""
  for at, word in words {
    if at > 0 or is_padded { name += gaps[Int(word.gap) % gaps.size] }
    name += spellings[word.row()][Int(word.spelling) % spellings[word.row()].size]
  }

  if is_padded { name + " " } else { name }
}

test "two names clash exactly when they have the same words, however those were typed" (
  pairs: List<(TypedWord, TypedWord)>,
  has_same_words: Bool,
  is_padded: Bool,
) {
  first = pairs.map(((word, _)) => word)
  second = pairs.map(((word, other)) => if has_same_words {
    TypedWord { ..other, word: word.word }
  } else {
    other
  })

  expect is_accepted(typed_name(first, is_padded: false), typed_name(second, is_padded))
    == (first.map(word => word.row()) != second.map(word => word.row()))
}

fn route_of(names: [Text]) -> Route { names.map(name => Bridge { ..unrated(), name }) }

test "a checkpoint has every entry with the name, in order, and spells it as the first does" {
  route = route_of(["Town", "Long Bridge", "Long", "long bridge"])
  checkpoint = find_checkpoint(route, " LONG  BRIDGE") else panic("it's on the route")
  expect checkpoint.name() == "Long Bridge"
  expect checkpoint.spans == [route[1], route[3]] and checkpoint.others == [route[0], route[2]]
}

test "part of a name finds no bridge" {
  expect find_checkpoint(route_of(["Mill Creek"]), each("Mill", "MillCreek", "")) is none
}

test "a name finds a bridge exactly when two trucks with those names would clash" (
  pairs: List<(TypedWord, TypedWord)>,
  has_same_words: Bool,
) {
  planned = typed_name(pairs.map(((word, _)) => word), is_padded: false)
  words = pairs.map(((word, other)) => if has_same_words {
    TypedWord { ..other, word: word.word }
  } else {
    other
  })

  asked = typed_name(words, is_padded: true)
  expect (find_checkpoint(route_of([planned]), asked) is none) == is_accepted(planned, asked)
}

// Whether the names are taken for one, which has to be the same for trucks, bridges and NAME.
fn is_one_name(first: Str, second: Str) -> Bool {
  is_one = not is_accepted(first, second)
  route = route_of([first, second])
  for name in [first, second] {
    expect find_checkpoint(route, name)?.spans.size == if is_one { 2 } else { 1 }
  }

  is_one
}

fn chars_where(is_wanted: fn(Char) -> Bool) -> List<Char> {
  var chars = List<Char>()
  for code in 0..0x110000 {
    if Char.of(u32(code)) is some(c) and is_wanted(c) { chars.push(c) }
  }

  chars
}

test "all of Unicode's white space counts as a space" {
  for c in chars_where(c => c.is_space()) {
    expect is_one_name("KM 12", "KM{c}12") and is_one_name("KM 12", "{c}KM {c}{c}12{c}")
    expect not is_one_name("KM12", "KM{c}12")
  }
}

test "all of Unicode's invisible characters are ignored, including its direction marks" {
  for c in chars_where(c => unicode.is_default_ignorable(c)) {
    expect is_one_name("B\u{e9}ni 1", "{c}Be{c}\u{301}ni {c} 1{c}")
    expect not is_one_name("KM 12", "KM{c}12")
  }
}

test "names that the report prints alike are one name, whatever it has replaced" {
  replaced = chars_where(c => c.is_unsafe_to_print())
  for c in replaced {
    for other in ['\t', '\u{200f}', '\u{1b}', '\u{fffd}'] {
      expect is_one_name("KM{c}12", "km{other}12")
    }
  }
}

test "no letter's case matters, by Unicode's rules or by Turkish ones" {
  for c in chars_where(c => unicode.is_upper(c) or unicode.is_lower(c)) {
    name = "a{c}b"
    expect is_one_name(name, unicode.upper(name)) and is_one_name(name, unicode.lower(name))
    expect is_one_name(name, unicode.upper(name.replace("i", "İ")))
    expect is_one_name(name, unicode.lower(name.replace("I", "ı")))
  }
}

test "every way to type an I is one letter, and any accent on it but the dot still counts" {
  letters: List<Text> = ["I", "i", "İ", "ı", "I\u{307}", "i\u{200e}\u{307}", "\u{ff29}"]
  accents: List<Text> = ["", "\u{301}", "\u{308}", "\u{323}"]
  (first_accent, second_accent) = (accents[each(0..accents.size)], accents[each(0..accents.size)])
  for first in letters {
    for second in letters {
      expect is_one_name("K{first}{first_accent}z", "K{second}{second_accent}z")
        == (first_accent == second_accent)
    }
  }
}

test "other accents, punctuation and a missing space make a different name" {
  (first, second) = each(
    ("Γέφυρα", "ΓΕΦΥΡΑ"),
    ("Köprü", "Kopru"),
    ("Iża", "Iza"),
    ("St Mary's", "St Mary’s"),
    ("KM 12", "KM12"),
  )

  expect not is_one_name(first, second)
}
