// Decides where a cycle ends, and why.
import ./agreement { Agreement }
import ./recoupment { falls_short, reaches, weeks_to_reach }
import ./show { Show, Week }
import ./units { Usd }

pub table CycleEnd | is_settled: Bool {
  recoupment       | true  // Its last week recoups, however few came before it.
  full_length      | true
  show_closed      | true   // The show closed before the cycle was full.
  still_open       | false  // The rest of its weeks have yet to be entered.
}

// One cycle's weeks.
pub data Span { weeks: [Week], end: CycleEnd }

// The cycle that begins with the week at `start`. `agreement` is the terms as entered, and
// `still_to_recoup` is none if the investors have recouped or have nothing to recoup.
pub fn span_from(show: Show, start: Size, agreement: Agreement, still_to_recoup: Usd?) -> Span {
  require start < show.weeks.size
  claim if still_to_recoup is some(target) { result.is_on_time(agreement, target) }

  weeks = show.weeks[start..].first_items(show.terms.cycle_weeks)
  if still_to_recoup is some(target) and weeks_to_reach(agreement, weeks, target) is some(count) {
    return Span { weeks: weeks[..count], end: :recoupment }
  }

  if weeks.size == show.terms.cycle_weeks { return Span { weeks, end: :full_length } }
  Span { weeks, end: if show.is_closed { :show_closed } else { :still_open } }
}

// It ends for recoupment just if settling it reaches the target, and no shorter span would have.
pub spec fn Span.is_on_time(self, agreement: Agreement, target: Usd) -> Bool {
  (every count in 1..@weeks.size { falls_short(agreement, @weeks[..count], target) })
    and if @end is :recoupment {
      reaches(agreement, @weeks, target)
    } else {
      falls_short(agreement, @weeks, target)
    }
}
