// Checks rules 12 and 13 of NOTES.md on varied shows, by comparing whole runs of the library.
import time
import ./accounts { Accounts }
import ./show { Show }
import ./testing/results { everyones, last_investors_figures }
import ./testing/samples { cut_short }
import ./testing/varied { varied_show, varied_show_with_caps, varied_show_with_recoupment }
import ./units { Capitalization, Usd }

fn week_of_recoupment(show: Show) -> time.Date? {
  if show.weeks.is_empty() { return none }
  last_investors_figures(show).heading.recouped
}

// The investors' cash if the show closed after this many weeks, provided that nobody is still owed.
fn free_cash(show: Show, week_count: Int) -> Usd? {
  statement = last_investors_figures(cut_short(show, week_count, is_closed: true))
  if statement.standings.any(standing => standing.still_owed > 0) { return none }
  statement.cash_to_date
}

// Each test runs once without caps, and once with those that this seed gives the same people.
fn capped_if(has_caps: Bool, take show: Show, seed: Int) -> Show {
  if not has_caps { return show }
  for who, person in varied_show_with_caps(u64(seed)).terms.participants {
    show.terms.participants[who].weekly_cap = person.weekly_cap
  }

  show
}

// This never looks at the investors' result, which is what the library goes by.
test "a show recoups in the first week that could pay everyone, to the cent" {
  has_caps = each(false, true)
  var tried = 0
  for seed in 0..300 {
    plain = capped_if(has_caps, varied_show(u64(seed)), seed)
    cash = List.filled_by(plain.weeks.size, at => free_cash(plain, at + 1))
    var show = capped_if(has_caps, varied_show_with_recoupment(u64(seed)), seed)
    for amount in cash.filter_map(each => each).flat_map(each => [each, each + 0.01]) {
      capitalization = Capitalization.of(amount) else continue
      if edit show.terms.recoupment is some(recoupment) {
        recoupment.capitalization = capitalization
      }

      first = cash.find_where(each => each is some(free) and free >= capitalization)
      expect week_of_recoupment(show) == first.map(at => show.weeks[at].ending)
      tried += 1
    }
  }

  expect tried >= 500
}

test "entering more weeks moves no recoupment, and changes no settled cycle's statements" {
  has_caps = each(false, true)
  for seed in 0..200 {
    show = capped_if(has_caps, varied_show_with_recoupment(u64(seed)), seed)
    whole = Accounts.of(show)
    recouped = week_of_recoupment(show)
    for week_count in 1..=show.weeks.size {
      so_far = cut_short(show, week_count)
      if recouped is some(ending) and ending <= show.weeks[week_count - 1].ending {
        expect week_of_recoupment(so_far) == ending
      } else {
        expect week_of_recoupment(so_far) is none
      }

      for index, cycle in Accounts.of(so_far).cycles {
        expect whole.cycles[index].payrolls[..cycle.payrolls.size] == cycle.payrolls
        if cycle.is_settled { expect everyones(so_far, index) == everyones(show, index) }
      }
    }
  }
}

test "cycles before the one that recoups are those of the show with no recoupment" {
  has_caps = each(false, true)
  for seed in 0..1000 {
    accounts = Accounts.of(capped_if(has_caps, varied_show_with_recoupment(u64(seed)), seed))
    count = accounts.recouping_cycle else accounts.cycles.size
    plain = Accounts.of(capped_if(has_caps, varied_show(u64(seed)), seed))
    expect accounts.cycles[..count] == plain.cycles[..count]
  }
}
