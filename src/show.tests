// Tries every character that leaves no mark, by Unicode's own lists of them.
import ./accounts { Accounts }
import ./testing/samples { sample_show }

fn characters_with(property: Str) -> List<Char> {
  ranges = unicode.property_ranges(property) else panic("Unicode has that property")
  var characters = List<Char>()
  for range in ranges.chunks(2) {
    for code in range[0]..=range[1] {
      characters.push(Char.of(u32(code)) else panic("none of these is a surrogate"))
    }
  }

  // No name may hold the others at all.
  characters.filter(char => not char.is_unsafe_to_print())
}

fn invisibles() -> List<Char> { characters_with("Default_Ignorable_Code_Point") }
fn spaces() -> List<Char> { characters_with("White_Space") }

fn show_with_names(names: List<Text>) -> Show {
  var show = sample_show()
  show.terms.participants = names.map(name => Participant { name, points: 1 })
  show
}

test "a name, a title or a record needs a character that can be seen" {
  for char in invisibles() + spaces() {
    expect Name.of("{char}") is none
    expect Name.of(" {char} {char}") is none
    expect Name.of("{char}A") == "{char}A"
  }
}

test "invisible characters don't make a second person, wherever they are" {
  for char in invisibles() {
    for twin in ["{char} Ann Lee", "A{char}nn Lee", "Ann {char} Lee", "Ann Lee{char}"] {
      expect Accounts.of(show_with_names(["Ann Lee", twin])) fails :repeated_name(twin)
    }
  }
}

test "nor does the kind of space, or how many there are" {
  for char in spaces() {
    for twin in ["{char}Ann Lee", "Ann{char}Lee", "Ann {char}Lee", "Ann Lee{char}"] {
      expect Accounts.of(show_with_names(["Ann Lee", twin])) fails :repeated_name(twin)
    }
  }
}

// The last name is Persian, and is spelled with a zero-width non-joiner.
test "names that look different are accepted, and kept as they were typed" {
  names: List<Text> = ["Ann Lee", "AnnLee", "Ann-Lee", "An Nlee", "&", "علی\u{200c}رضا"]
  participants = Accounts.of(show_with_names(names)).agreement.terms.participants
  expect participants.map(participant => Text(participant.name)) == names
}
