// Checks that no name moves a figure, in a viewer that follows Unicode's rules of direction.
import ./accounts { Accounts }
import ./show { Name, Show }
import ./statements

const tides: Str = embed "../examples/tides.json"

const names: List<Text> = ["שרה לוי", "ليلى حداد", "Sara לוי", "שרה Levi", "שרה (לוי)", "שרה לוי 2"]

fn tides_with_ann_as(name: Name) -> Accounts {
  var show = Show.from_json(tides)
  show.terms.participants[0].name = name
  show.terms.participants[1].matches = [name]
  Accounts.of(show)
}

// The name is isolated, between left-to-right marks.
fn set_apart(name: Str) -> Text { "\u{200e}\u{2068}{name}\u{2069}\u{200e}" }

test "a right-to-left name is set apart from its figures, which stay lined up" {
  for name in names {
    // The stand-in is as wide, so nothing else may differ.
    stand_in = "x".repeat(name.char_count())
    plain = statements.for_investors(tides_with_ann_as(stand_in), 1)
    expect statements.for_investors(tides_with_ann_as(name), 1)
      == plain.replace(stand_in, set_apart(name))
  }
}
