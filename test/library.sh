#!/bin/sh
# Adds the library to a new project, and calls it from there. It starts in an empty folder.
set -eu

project="$(cd "$(dirname "$0")/.." && pwd)"

stet new caller tool empty
cd caller
stet add "$project" theater/royalties

cat > src/main.stet <<'END'
import theater/royalties { Accounts, InvestorsStatement, ParticipantStatement, Show }

const tides: [u8] = embed "tides.json"

fn main() {
  accounts = Accounts.of(Show.from_json(tides))
  Console.print("{ParticipantStatement.of(accounts, 1, 0).standing.repaid}")
  Console.print("{InvestorsStatement.of(accounts, 1).investors_cash}")
  Console.print("{InvestorsStatement.of(accounts, 2).if_settled?.held else panic("it's open")}")
  Console.print("{InvestorsStatement.of(accounts, 2).rounding is none}")
  Console.print("{accounts.agreement.plain_minimums[1]} {accounts.agreement.roundings()[1]}")
  Console.print(royalties.participant_text(accounts, 1, 0))
  Console.print(royalties.investors_text(accounts, 1))
}
END
cp "$project/examples/tides.json" src/
stet run > out

# A caller gets the figures, and the same statements that the command prints after its rule.
{
  printf '4208.65\n90661.00\n5337.52\ntrue\n1250.00 0.00\n'
  "$PROGRAM" src/tides.json --cycle 2 --participant "Ann Okafor" | tail -n +2
  echo
  "$PROGRAM" src/tides.json --cycle 2 --investors | tail -n +2
  echo
} | diff - out

# A caller can enter a recoupment, and read the week and the figures.
cat > src/main.stet <<'END'
import theater/royalties { Accounts, InvestorsStatement, Progress, Recoupment, Show }

const tides: [u8] = embed "tides.json"

fn main() {
  var show = Show.from_json(tides)
  show.terms.recoupment = Recoupment { capitalization: 40_000, pool_percent: 40 }
  show.terms.participants[0].recouped_minimum = 3600
  accounts = Accounts.of(show)
  statement = InvestorsStatement.of(accounts, accounts.recouping_cycle else panic("it recoups"))
  Console.print("{statement.heading.recouped else panic("it has recouped")}")
  Console.print("{statement.investment?.progress == Progress.net_profit(6078.98)}")
  Console.print("{accounts.agreement_for(1).minimums[1]} {accounts.agreement_for(2).minimums[1]}")
}
END
stet run > out
printf '2027-02-14\ntrue\n1250.00 1500.00\n' | diff - out

# A caller can enter a cap, and read it back with the share that it leaves.
cat > src/main.stet <<'END'
import theater/royalties { Accounts, ParticipantStatement, Show }

const tides: [u8] = embed "tides.json"

fn main() {
  var show = Show.from_json(tides)
  show.terms.participants[0].weekly_cap = 4000
  statement = ParticipantStatement.of(Accounts.of(show), 1, 0)
  Console.print("{statement.participant.weekly_cap else panic("she has a cap")}")
  Console.print("{statement.standing.line.share} {statement.standing.line.capped_share}")
}
END
stet run > out
printf '4000.00\n32017.16 16000.00\n' | diff - out

# A caller can read the rounding on shares. With a cap, Cy's clause is worth all but a cent.
cat > src/main.stet <<'END'
import theater/royalties { Accounts, InvestorsStatement, Show }

const tides: [u8] = embed "tides.json"

fn main() {
  var show = Show.from_json(tides)
  show.terms.participants[2].weekly_cap = 400
  accounts = Accounts.of(show)
  Console.print("{accounts.plain_shares(1)[2]} {accounts.share_roundings(1)[2]}")
  Console.print("{InvestorsStatement.of(accounts, 1).share_rounding is none}")
}
END
stet run > out
printf '4002.14 0.01\ntrue\n' | diff - out

# A caller's own claims can use the library's spec methods.
cat > src/main.stet <<'END'
import theater/royalties { Accounts, Cycle, IfSettled, Show }

pub spec fn uses_them(accounts: Accounts, show: Show, figures: IfSettled, cycle: Cycle) -> Bool {
  accounts.is_cut_from(show)
    and cycle.is_matched(accounts.governing(0))
    and figures.are_of(accounts.cycles, cycle)
}

fn main() {}
END
stet check

# The README's example builds a show in code.
sed -n '/^```stet$/,/^```$/p' "$project/README.md" | grep -v '^```' > src/main.stet
stet run > out
grep -qx "Bo is paid 500.00" out
