// Shares a stage show's profit among its creators by points. This is all that another project sees.
// Build a `Show`, or read one with `Show.from_json`, and pass it to `Accounts.of`.

pub module

import ./src/accounts
import ./src/agreement
import ./src/balances
import ./src/cycle
import ./src/figures/heading
import ./src/figures/if_settled
import ./src/figures/investment
import ./src/figures/investors
import ./src/figures/participant
import ./src/figures/standing
import ./src/lines
import ./src/payroll
import ./src/problem
import ./src/rounding
import ./src/show
import ./src/statements
import ./src/units

// What goes in.
pub type Show = show.Show
pub type Terms = show.Terms
pub type Recoupment = show.Recoupment
pub type Participant = show.Participant
pub type Consent = show.Consent
pub type Week = show.Week
pub type Name = show.Name
pub type CycleWeeks = show.CycleWeeks

pub type Usd = units.Usd
pub type Amount = units.Amount
pub type Capitalization = units.Capitalization
pub type Points = units.Points
pub type PointTotal = units.PointTotal
pub type Percent = units.Percent

// What comes out.
pub type Accounts = accounts.Accounts
pub type Problem = problem.Problem
pub type Agreement = agreement.Agreement
pub type Cycle = cycle.Cycle
pub type Payroll = payroll.Payroll
pub type Payment = payroll.Payment
pub type Line = lines.Line
pub type Balance = balances.Balance

// One statement's figures.
pub type ParticipantStatement = participant.ParticipantStatement
pub type InvestorsStatement = investors.InvestorsStatement
pub type Heading = heading.Heading
pub type Standing = standing.Standing
pub type PaidWeek = participant.PaidWeek
pub type OperatingWeek = investors.OperatingWeek
pub type IfSettled = if_settled.IfSettled
pub type RoundingNotice = rounding.RoundingNotice
pub type Investment = investment.Investment
pub type Progress = investment.Progress

// A participant's statement for one cycle. `who` is their position in the terms.
pub fn participant_text(books: Accounts, cycle_index: Int, who: Int) -> Text {
  require 0 <= cycle_index < books.cycles.size
  require 0 <= who < books.agreement.terms.participants.size

  statements.for_participant(books, cycle_index, who)
}

pub fn investors_text(books: Accounts, cycle_index: Int) -> Text {
  require 0 <= cycle_index < books.cycles.size

  statements.for_investors(books, cycle_index)
}
