// Says when two names, of trucks or of bridges, are the same to whoever reads them.
import printf { replace_control_chars }
import unicode

// Two names are the same if they read alike either as they were typed or as a report prints them.
// One key can't do for both: a tab reads as a space and a direction mark as nothing, yet both are
// printed as U+FFFD.
pub data NameKeys { typed: Text, printed: Text }

pub fn keys_of(name: Str) -> NameKeys {
  NameKeys { typed: as_read(name), printed: as_read(replace_control_chars(name)) }
}

// `overlapping_groups` has the same rule, as a lookup for each key.
pub fn NameKeys.matches(self, other: NameKeys) -> Bool {
  @typed == other.typed or @printed == other.printed
}

pub spec fn are_same(first: Str, second: Str) -> Bool { keys_of(first).matches(keys_of(second)) }

// Only a name that matches no earlier group starts one, so any match leaves fewer groups than
// names.
pub fn are_distinct(names: [Text]) -> Bool { overlapping_groups(names).size == names.size }

// A name as it's first spelled, and the positions of it and the later names that are the same.
pub data Group { name: Text, positions: List<Size> }

pub spec fn Group.is_among(self, names: [Text]) -> Bool {
  @positions.size > 0 and every at in @positions { at < names.size and are_same(@name, names[at]) }
}

// Each name joins every earlier group whose name it matches, or else starts a group of its own.
// That may be two groups, since a name can match one as typed and another as printed, though those
// two differ. It has to be in both, or a bridge could seem better than a span that has its name.
pub fn overlapping_groups(names: [Text]) -> List<Group> {
  claim every at in 0..names.size {
    any group in result { group.positions.has(at) }
  }

  claim every group in result { group.is_among(names) }

  // Calling `NameKeys.matches` for every group would be too slow on a long route, so each of its
  // two comparisons is a lookup here. No two groups share a key, so each lookup finds at most one.
  var groups = List<Group>(), by_typed = Map<Text, Size>(), by_printed = Map<Text, Size>()
  for at, name in names {
    invariant every key, group in by_typed {
      group < groups.size and keys_of(groups[group].name).typed == key
    }

    invariant every key, group in by_printed {
      group < groups.size and keys_of(groups[group].name).printed == key
    }

    keys = keys_of(name)
    (typed, printed) = (by_typed.get(keys.typed), by_printed.get(keys.printed))
    if typed is some(group) { groups[group].positions.push(at) }
    if printed is some(group) and printed != typed { groups[group].positions.push(at) }
    if typed is none and printed is none {
      by_typed[keys.typed] = groups.size
      by_printed[keys.printed] = groups.size
      groups.push(Group { name, positions: [at] })
    }
  }

  groups
}

// Leaves out a name's case, its spacing, anything invisible, and how an accent or a wide character
// was typed.
fn as_read(name: Str) -> Text {
  visible = unicode.split_where(name, c => unicode.is_default_ignorable(c)).join("")
  spaced = unicode.words(unicode.nfkc(visible)).join(" ")
  with_plain_i(unicode.name_key(replace_control_chars(spaced)))
}

// Turkish pairs I with ı and İ with i, and other languages I with i, so all four are one letter.
// In lower case, İ is an i with a separate dot, which may come after another accent.
fn with_plain_i(lower: Str) -> Text {
  unicode.graphemes(unicode.nfd(lower.replace("ı", "i")))
    .map(letter => if letter.starts_with("i") { letter.replace("\u{307}", "") } else { "{letter}" })
    .join("")
}
