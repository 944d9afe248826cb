// Runs a show through the library, and picks out what a test looks at.
import ../accounts { Accounts }
import ../figures/investors { InvestorsStatement }
import ../show { Show }
import ../statements { for_investors, for_participant }
import ../units { Usd }

// What's earned, by cycle and then by participant.
pub fn earnings(show: Show) -> List<List<Usd>> {
  Accounts.of(show).cycles.map(cycle => cycle.lines.map(line => line.earned))
}

pub fn investors_figures(show: Show, cycle_index: Int) -> InvestorsStatement {
  InvestorsStatement.of(Accounts.of(show), cycle_index)
}

pub fn last_investors_figures(show: Show) -> InvestorsStatement {
  accounts = Accounts.of(show)
  InvestorsStatement.of(accounts, accounts.cycles.size - 1)
}

pub fn investors_statement(show: Show, cycle_index: Int) -> Text {
  for_investors(Accounts.of(show), cycle_index)
}

// The participants' statements for a cycle, and then the investors'.
pub fn everyones(show: Show, cycle_index: Int) -> List<Text> {
  accounts = Accounts.of(show)
  List.filled_by(show.terms.participants.size, who => for_participant(accounts, cycle_index, who))
    + [for_investors(accounts, cycle_index)]
}

pub fn heading_of(statement: Str) -> List<Text> {
  statement.cut_text("\n\n").0.lines().map(line => Text(line))
}

// The figure in the row that has just this label.
pub fn figure(statement: Str, label: Str) -> Text? {
  row = try statement.lines().first_where(line => line.starts_with("{label}  "))
  Text(row[label.size..].trim())
}
