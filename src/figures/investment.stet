// Tells the investors how far they are from having their capitalization back, or past it.
import ../accounts { Accounts }
import ../units { Usd }
import ./heading { Heading }

// How the investors' result to date compares with what they put in. Later losses can make a net
// profit negative.
pub type Progress = still_to_recoup(Usd) | net_profit(Usd)

// For an open cycle, `progress` goes by their result to date if settled now.
pub data Investment { capitalization: Usd, progress: Progress }

internal fn investment(accounts: Accounts, heading: Heading, result_to_date: Usd) -> Investment? {
  capitalization = try accounts.agreement.terms.recoupment?.capitalization
  Investment {
    capitalization,
    progress: if heading.recouped is none {
      :still_to_recoup(capitalization - result_to_date)
    } else {
      :net_profit(result_to_date - capitalization)
    },
  }
}
