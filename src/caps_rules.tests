// Checks README.md's rules on caps, by comparing varied shows with and without them.
import ./accounts { Accounts }
import ./show { Show }
import ./statements { for_investors }
import ./testing/varied { varied_show_with_caps }
import ./units { Amount }

fn with_every_cap(take show: Show, cap: Amount?) -> Show {
  for edit person in show.terms.participants { person.weekly_cap = cap }
  show
}

// Caps can move the week of recoupment, and then two runs' cycles couldn't be compared.
fn without_recoupment(take show: Show) -> Show {
  show.terms.recoupment = none
  for edit person in show.terms.participants { person.recouped_minimum = none }
  show
}

test "caps leave the pool, the shares and the weeks alone, and the investors gain what's cut" {
  for seed in 0..1000 {
    show = without_recoupment(varied_show_with_caps(u64(seed)))
    plain = Accounts.of(with_every_cap(show, none)).cycles
    for index, cycle in Accounts.of(show).cycles {
      before = plain[index]
      expect cycle.payrolls == before.payrolls and cycle.pool == before.pool
      for who, line in cycle.lines {
        expect line.share == before.lines[who].share
        expect before.lines[who].minimums <= line.earned <= before.lines[who].earned
      }

      cut = before.lines.sum(line => line.earned) - cycle.lines.sum(line => line.earned)
      expect cycle.investors_result == before.investors_result + cut
    }
  }
}

test "someone with no cap and no clause earns the same, whoever else is capped" {
  for seed in 0..1000 {
    show = without_recoupment(varied_show_with_caps(u64(seed)))
    capped = Accounts.of(show).cycles
    plain = Accounts.of(with_every_cap(show, none)).cycles
    for who, person in show.terms.participants {
      if person.weekly_cap is none and person.matches.is_empty() {
        expect capped.map(cycle => cycle.lines[who]) == plain.map(cycle => cycle.lines[who])
      }
    }
  }
}

test "caps of zero pay and repay just what a show with no pool does" {
  for seed in 0..1000 {
    show = without_recoupment(varied_show_with_caps(u64(seed)))
    var poolless = with_every_cap(show, none)
    poolless.terms.pool_percent = 0
    expect Accounts.of(with_every_cap(show, 0)).cycles.map(cycle => cycle.closing)
      == Accounts.of(poolless).cycles.map(cycle => cycle.closing)
  }
}

test "caps that are never reached change no figure" {
  for seed in 0..1000 {
    show = varied_show_with_caps(u64(seed))
    capped = Accounts.of(with_every_cap(show, 1_000_000_000))
    plain = Accounts.of(with_every_cap(show, none))
    expect capped.cycles == plain.cycles
    for index in 0..plain.cycles.size {
      expect for_investors(capped, index) == for_investors(plain, index)
    }
  }
}
