// Shares a stage show's profit among its creators by points. This is all that another project sees.
// Build a `Show`, or read one with `Show.from_json`, and pass it to `Accounts.of`.

pub module

import ./src/accounts
import ./src/agreement
import ./src/balances
import ./src/cycle
import ./src/figures
import ./src/lines
import ./src/payroll
import ./src/problem
import ./src/rounding
import ./src/show
import ./src/statements
import ./src/units

// What goes in.
pub type Show = show.Show
pub type Terms = show.Terms
pub type Recoupment = show.Recoupment
pub type Participant = show.Participant
pub type Consent = show.Consent
pub type Week = show.Week
pub type Name = show.Name
pub type CycleWeeks = show.CycleWeeks

pub type Usd = units.Usd
pub type Amount = units.Amount
pub type Capitalization = units.Capitalization
pub type Points = units.Points
pub type PointTotal = units.PointTotal
pub type Percent = units.Percent

// What comes out.
pub type Accounts = accounts.Accounts
pub type Problem = problem.Problem
pub type Agreement = agreement.Agreement
pub type Cycle = cycle.Cycle
pub type Payroll = payroll.Payroll
pub type Payment = payroll.Payment
pub type Line = lines.Line
pub type Balance = balances.Balance

// One statement's figures.
pub type ParticipantStatement = figures.ParticipantStatement
pub type InvestorsStatement = figures.InvestorsStatement
pub type Heading = figures.Heading
pub type Standing = figures.Standing
pub type PaidWeek = figures.PaidWeek
pub type OperatingWeek = figures.OperatingWeek
pub type IfSettled = figures.IfSettled
pub type RoundingNotice = rounding.RoundingNotice
pub type Investment = figures.Investment
pub type Progress = figures.Progress

// A participant's statement for one cycle. `who` is their position in the terms.
pub fn participant_text(books: Accounts, cycle_index: Int, who: Int) -> Text {
  require 0 <= cycle_index < books.cycles.size
  require 0 <= who < books.agreement.terms.participants.size

  statements.for_participant(books, cycle_index, who)
}

pub fn investors_text(books: Accounts, cycle_index: Int) -> Text {
  require 0 <= cycle_index < books.cycles.size

  statements.for_investors(books, cycle_index)
}
