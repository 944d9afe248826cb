// The reasons for refusing what the manager entered.
import time

pub type Problem =
  | no_participants
  | repeated_name(Text)
  | unknown_peer(holder: Text, peer: Text)
  | matches_self(Text)
  | minimums_too_large
  | no_recoupment(holder: Text)
  | recouped_minimums_too_large
  | week_out_of_step(ending: time.Date, previous: time.Date)

pub Problem is Shown {
  fn text(self) -> Text {
    match self {
      :no_participants => "the pool has no participants"
      :repeated_name(name) => "more than one participant is named {name}"
      :unknown_peer(holder, peer) => "{holder} matches {peer}, who isn't a participant"
      :matches_self(name) => "{name} is promised their own terms"
      :minimums_too_large => "once they're matched, the minimums come to over $1,000,000,000 a week"
      :no_recoupment(holder) => "{holder} has a recouped_minimum, but the terms have no recoupment"
      :recouped_minimums_too_large =>
        "once they're matched, the minimums after recoupment come to over $1,000,000,000 a week"
      :week_out_of_step(ending, previous) =>
        "the week ending {ending} isn't 7 days after the one ending {previous}"
    }
  }
}
