// Which names count as the same, whether they're trucks', bridges' or the NAME of --bridge.
import json
import server/scenarios
import ./bridges { Bridge }
import ./main { expect_output, expect_refusal }
import ./plans { Plan, find_checkpoint, refusal, truck_json }
import ./routes { Route }
import ./samples { rated, rice_lorry, sturdy, tent_lorry, unrated }

fn is_accepted(first_name: Str, second_name: Str) -> Bool {
  trucks = [first_name, second_name].map(name => truck_json.replace(`"lorry"`, json.quote(name)))
  answer = refusal(truck_json, trucks.join(", "))
  expect answer == "accepted" or answer == "trucks: must all have different names"
  answer == "accepted"
}

fn route_of(names: [Text]) -> Route { names.map(name => Bridge { ..unrated(), name }) }

// Whether the names are taken for one, which has to be the same for trucks, bridges and NAME.
fn is_one_name(first: Str, second: Str) -> Bool {
  is_one = not is_accepted(first, second)
  route = route_of([first, second])
  for name in [first, second] {
    expect find_checkpoint(route, name)?.spans.size == if is_one { 2 } else { 1 }
  }

  is_one
}

fn chars_where(is_wanted: fn(Char) -> Bool) -> List<Char> {
  var chars = List<Char>()
  for code in 0..0x110000 {
    if Char.of(u32(code)) is some(c) and is_wanted(c) { chars.push(c) }
  }

  chars
}

// One word of a name, and how it was typed. Each row has the ways to type one word.
data TypedWord { word: u8, spelling: u8, gap: u8 }

const spellings: List<List<Text>> = [
  ["lorry", "LORRY", "Lor\u{ad}ry", "lorry\u{200b}", "\u{feff}lorry"],
  ["b\u{e9}ni", "be\u{301}ni", "B\u{c9}NI", "be\u{200d}\u{301}ni"],
  ["beni", "Beni"],
  ["1", "\u{ff11}", "1\u{fe0f}"],
  ["11", "1\u{2060}1"],
  ["a\tb", "a\nb", "a\u{200f}b", "a\u{fffd}b"],  // The report prints all of these alike.
]

const gaps: List<Text> = [" ", "  ", "\u{a0}", "\u{3000}", " \u{200b} "]

fn TypedWord.row(self) -> Int { Int(@word) % spellings.size }

fn typed_name(words: [TypedWord], is_padded: Bool) -> Text {
  var name = ""
  for at, word in words {
    if at > 0 or is_padded { name += gaps[Int(word.gap) % gaps.size] }
    name += spellings[word.row()][Int(word.spelling) % spellings[word.row()].size]
  }

  if is_padded { name + " " } else { name }
}

test "two trucks whose names look the same in the report are refused" {
  (first, second) = each(
    ("Truck 1", "Truck 1 "),
    ("Truck 1", "Truck\u{a0}1"),
    ("Truck 1", "Truck 1\u{200b}"),
    ("B\u{e9}ni", "Be\u{301}ni"),
    ("Truck\t1", "Truck\n1"),
  )

  expect not is_accepted(first, second)
}

test "a checkpoint has every entry with the name, in order, and spells it as the first does" {
  route = route_of(["Town", "Long Bridge", "Long", "long bridge"])
  checkpoint = find_checkpoint(route, " LONG  BRIDGE") else panic("it's on the route")
  expect checkpoint.name() == "Long Bridge"
  expect checkpoint.spans == [route[1], route[3]] and checkpoint.others == [route[0], route[2]]
}

test "part of a name finds no bridge" {
  expect find_checkpoint(route_of(["Mill Creek"]), each("Mill", "MillCreek", "")) is none
}

test "all of Unicode's white space counts as a space" {
  for c in chars_where(c => c.is_space()) {
    expect is_one_name("KM 12", "KM{c}12") and is_one_name("KM 12", "{c}KM {c}{c}12{c}")
    expect not is_one_name("KM12", "KM{c}12")
  }
}

test "all of Unicode's invisible characters are ignored, including its direction marks" {
  for c in chars_where(c => unicode.is_default_ignorable(c)) {
    expect is_one_name("B\u{e9}ni 1", "{c}Be{c}\u{301}ni {c} 1{c}")
    expect not is_one_name("KM 12", "KM{c}12")
  }
}

test "names that the report prints alike are one name, whatever it has replaced" {
  replaced = chars_where(c => c.is_unsafe_to_print())
  for c in replaced {
    for other in ['\t', '\u{200f}', '\u{1b}', '\u{fffd}'] {
      expect is_one_name("KM{c}12", "km{other}12")
    }
  }
}

test "no letter's case matters, by Unicode's rules or by Turkish ones" {
  for c in chars_where(c => unicode.is_upper(c) or unicode.is_lower(c)) {
    name = "a{c}b"
    expect is_one_name(name, unicode.upper(name)) and is_one_name(name, unicode.lower(name))
    expect is_one_name(name, unicode.upper(name.replace("i", "İ")))
    expect is_one_name(name, unicode.lower(name.replace("I", "ı")))
  }
}

test "every way to type an I is one letter, and any accent on it but the dot still counts" {
  letters: List<Text> = ["I", "i", "İ", "ı", "I\u{307}", "i\u{200e}\u{307}", "\u{ff29}"]
  accents: List<Text> = ["", "\u{301}", "\u{308}", "\u{323}"]
  (first_accent, second_accent) = (accents[each(0..accents.size)], accents[each(0..accents.size)])
  for first in letters {
    for second in letters {
      expect is_one_name("K{first}{first_accent}z", "K{second}{second_accent}z")
        == (first_accent == second_accent)
    }
  }
}

test "other accents, punctuation and a missing space make a different name" {
  (first, second) = each(
    ("Γέφυρα", "ΓΕΦΥΡΑ"),
    ("Köprü", "Kopru"),
    ("Iża", "Iza"),
    ("St Mary's", "St Mary’s"),
    ("KM 12", "KM12"),
  )

  expect not is_one_name(first, second)
}

test "two names clash exactly when they have the same words, however those were typed" (
  pairs: List<(TypedWord, TypedWord)>,
  has_same_words: Bool,
  is_padded: Bool,
) {
  first = pairs.map(((word, _)) => word)
  second = pairs.map(((word, other)) => if has_same_words {
    TypedWord { ..other, word: word.word }
  } else {
    other
  })

  expect is_accepted(typed_name(first, is_padded: false), typed_name(second, is_padded))
    == (first.map(word => word.row()) != second.map(word => word.row()))
}

test "a name finds a bridge exactly when two trucks with those names would clash" (
  pairs: List<(TypedWord, TypedWord)>,
  has_same_words: Bool,
) {
  planned = typed_name(pairs.map(((word, _)) => word), is_padded: false)
  words = pairs.map(((word, other)) => if has_same_words {
    TypedWord { ..other, word: word.word }
  } else {
    other
  })

  asked = typed_name(words, is_padded: true)
  expect (find_checkpoint(route_of([planned]), asked) is none) == is_accepted(planned, asked)
}

// Some of these match two others that don't match each other.
const chained_names: List<Text> = ["KM 12", "km\t12", "KM\u{200f}12", "KM12", "Ford"]

test "the groups are those of comparing each name with each earlier group" {
  names = List.filled_by(4, _ => chained_names[each(0..chained_names.size)])
  var expected = List<Group>()
  for at, name in names {
    for edit group in expected {
      if keys_of(group.name).matches(keys_of(name)) { group.positions.push(at) }
    }

    if not expected.any(group => group.positions.has(at)) {
      expected.push(Group { name, positions: [at] })
    }
  }

  expect overlapping_groups(names) == expected
}

test "--bridge shows spans whose names have tabs, line breaks or direction marks" with scenarios {
  route: Route = [
    rated("Long Bridge", 6, sturdy),
    rated("Long\tBridge\r\n", 8, sturdy),
    rated("\u{202a}Long Bridge\u{202c}\u{200f}", 10, sturdy),
    Bridge { name: "Long Bridge\t", span_m: 20 },
  ]

  expect_output("--bridge 'Long Bridge'", Plan { trucks: [rice_lorry()], route }, exit_code: 1, """
    Lorry at Long Bridge: DO NOT CROSS
      axles 5,500 + 9,500 = 15,000 kg, 2.5 m wide
      Long Bridge: cross normally
        worst bending 139.745 kN·m, with axle 2 at 3 m of 6 m
      Long\u{fffd}Bridge\u{fffd}\u{fffd}: cross normally
        worst bending 196.215 kN·m, with axle 2 at 3.267 m of 8 m
      \u{fffd}Long Bridge\u{fffd}\u{fffd}: cross normally
        worst bending 267.787 kN·m, with axle 2 at 4.267 m of 10 m
      Long Bridge\u{fffd}: do not cross
        worst bending 631.581 kN·m, with axle 2 at 9.267 m of 20 m
        the bridge has no rating
      No unloading lets it cross Long Bridge at least alone.
      No unloading lets it cross Long Bridge normally.

    """)
}

test "--bridge shows a span whose name is in Turkish capitals" with scenarios {
  route: Route = [rated("Aşağı Köprü", 6, sturdy), Bridge { name: "AŞAĞI KÖPRÜ", span_m: 20 }]
  expect_output("--bridge 'Aşağı Köprü'", Plan { trucks: [rice_lorry()], route }, exit_code: 1, """
    Lorry at Aşağı Köprü: DO NOT CROSS
      axles 5,500 + 9,500 = 15,000 kg, 2.5 m wide
      Aşağı Köprü: cross normally
        worst bending 139.745 kN·m, with axle 2 at 3 m of 6 m
      AŞAĞI KÖPRÜ: do not cross
        worst bending 631.581 kN·m, with axle 2 at 9.267 m of 20 m
        the bridge has no rating
      No unloading lets it cross Aşağı Köprü at least alone.
      No unloading lets it cross Aşağı Köprü normally.

    """)
}

test "names are compared pair by pair, so matching a third doesn't make two the same"
    with scenarios {
  route: Route = [
    rated("KM 12", 6, sturdy),
    rated("KM\u{200f}12", 8, sturdy),
    Bridge { name: "KM12", span_m: 20 },
  ]
  expect_output("--bridge 'KM\t12'", Plan { trucks: [rice_lorry()], route }, exit_code: 0, """
    Lorry at KM 12: CROSS NORMALLY
      axles 5,500 + 9,500 = 15,000 kg, 2.5 m wide
      KM 12: cross normally
        worst bending 139.745 kN·m, with axle 2 at 3 m of 6 m
      KM\u{fffd}12: cross normally
        worst bending 196.215 kN·m, with axle 2 at 3.267 m of 8 m
      elsewhere on the route, do not cross: KM12

    """)
}

test "two trucks whose names differ in Turkish case, a tab and a mark are refused" with scenarios {
  input = json.encode(Plan {
    trucks: [rice_lorry(), tent_lorry()],
    route: [rated("Long Bridge", 6, sturdy)],
  })
    .replace("Lorry", "İzmir 1")
    .replace("Light", `İZMİR\t1\u200e`)
  expect_refusal("", input, `"trucks": must all have different names`)
}
