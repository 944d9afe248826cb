// What every statement says of its cycle.
import time
import ../accounts { Accounts }
import ../cycle { Cycle }

pub data Heading {
  title: Text,
  cycle_number: Int,  // This counts from 1.
  week_count: Int,
  last_ending: time.Date,
  is_settled: Bool,
  recouped: time.Date?,  // The week of recoupment's ending, from the cycle that recoups onward.
}

internal fn heading_for(accounts: Accounts, cycle_index: Int) -> Heading {
  require 0 <= cycle_index < accounts.cycles.size
  claim result.is_for(accounts, cycle_index)

  cycle = accounts.cycles[cycle_index]
  Heading {
    title: accounts.title,
    cycle_number: cycle_index + 1,
    week_count: cycle.payrolls.size,
    last_ending: last_ending(cycle),
    is_settled: cycle.is_settled,
    recouped: if accounts.recouping_cycle is some(index) and index <= cycle_index {
      last_ending(accounts.cycles[index])
    } else {
      none
    },
  }
}

fn last_ending(cycle: Cycle) -> time.Date {
  cycle.payrolls.last()?.week.ending else panic("a cycle has at least one week")
}

internal spec fn Heading.is_for(self, accounts: Accounts, cycle_index: Int) -> Bool {
  cycle = accounts.cycles[cycle_index]
  @title == accounts.title
    and @cycle_number == cycle_index + 1
    and @week_count == cycle.payrolls.size
    and cycle.payrolls.last()?.week.ending == @last_ending
    and @is_settled == cycle.is_settled
    and if accounts.recouping_cycle is some(index) and cycle_index >= index {
      @recouped is not none and @recouped == accounts.cycles[index].payrolls.last()?.week.ending
    } else {
      @recouped is none
    }
}
