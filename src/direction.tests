// Checks that no name moves a figure, in a viewer that follows Unicode's rules of direction.
import ./accounts { Accounts }
import ./figures/investors { InvestorsStatement }
import ./show { Name }
import ./statements
import ./testing/results { everyones, heading_of }
import ./testing/samples { loop_of_thirds, simple_show, tides }

const names: List<Text> = ["שרה לוי", "ليلى حداد", "Sara לוי", "שרה Levi", "שרה (לוי)", "שרה לוי 2"]

fn tides_with_ann_as(name: Name) -> Accounts {
  var show = tides()
  show.terms.participants[0].name = name
  show.terms.participants[1].matches = [name]
  Accounts.of(show)
}

// The name is isolated, between left-to-right marks.
fn set_apart(name: Str) -> Text { "\u{200e}\u{2068}{name}\u{2069}\u{200e}" }

test "a right-to-left name is set apart from its figures, which stay lined up" {
  for name in names {
    // The stand-in is as wide, so nothing else may differ.
    stand_in = "x".repeat(name.char_count())
    plain = statements.for_investors(tides_with_ann_as(stand_in), 1)
    expect statements.for_investors(tides_with_ann_as(name), 1)
      == plain.replace(stand_in, set_apart(name))
  }
}

test "the marks are only in the table, and not in the data or her own statement" {
  for name in names {
    accounts = tides_with_ann_as(name)
    expect InvestorsStatement.of(accounts, 1).standings[0].name == name
    expect statements.for_participant(accounts, 1, 0).starts_with("Tides: statement for {name}\n")
  }
}

test "nor are they in a list of names" {
  var people = loop_of_thirds(weekly_minimum: 500)
  people[0].name = "שרה"
  for who in 1..3 { people[who].matches[0] = "שרה" }
  texts = everyones(simple_show(people, [25, 25, 25, 25]), 0)
  expect heading_of(texts[1]).has("Matches: שרה, C")
  expect heading_of(texts[3]).has("Exact matching adds 499.98 a week to the minimums of: שרה, B, C")
  expect texts[3].contains("\n{set_apart("שרה")}  ")
}

test "a name with no right-to-left text gets no marks" {
  name = each("Zoë", "山田", "Studio \u{663}", "\u{feff}Ann", "Ann\u{60c} Jr")
  expect statements.for_investors(tides_with_ann_as(name), 1).contains("\n{name}  ")
}

test "no name can hold a mark that would end its isolate, or start another" {
  marks = unicode.property_ranges("Bidi_Control") else panic("Unicode has that property")
  for range in marks.chunks(2) {
    for code in range[0]..=range[1] {
      expect Name.of("A{Char.of(u32(code)) else panic("it's no surrogate")}") is none
    }
  }
}
