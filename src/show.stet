// What the company manager enters about a show.
import json { Json }
import time
import unicode
import ./units { Amount, Capitalization, Percent, Points, Usd }

// Names are printed on statements, where a line break could forge a line.
pub type Name = Text
  where not as_seen(it).is_empty(), "can't be blank",
    not it.chars.any(char => char.is_unsafe_to_print()), "can't hold control characters"

// Two names with the same key are taken for one person's.
pub fn name_key(name: Str) -> Text { unicode.name_key(as_seen(name)) }

// The words that a reader sees, with one space between them. Pasted text often has more in it.
fn as_seen(text: Str) -> Text {
  visible = unicode.split_where(text, unicode.is_default_ignorable).join("")
  unicode.words(visible).join(" ")
}

pub type CycleWeeks = Int where it >= 1

pub data Show {
  title: Name,
  terms: Terms,
  weeks: List<Week> = [],   // Every week so far, in order.
  is_closed: Bool = false,  // A closed show settles its last cycle, even if it's a short one.
}

pub Show is Json

// An unknown field is refused, since a misspelled `matches` would otherwise drop a promise.
pub fn Show.from_json(source: [u8]) -> Show fails json.Error { json.decode_strict<Show>(source) }

pub data Participant {
  name: Name,
  points: Points,
  weekly_minimum: Amount = 0,        // This is for the person, and not for each point.
  recouped_minimum: Amount? = none,  // If there's one, it replaces that after recoupment.
  weekly_cap: Amount? = none,        // It limits their share, on average over a cycle.
  matches: List<Text> = [],          // The names of those whose rate per point they're promised.
  consents: List<Consent> = [],
}

// A participant's agreement to defer up to `weekly_limit` in each week that ends on a day from
// `from` through `through`.
pub data Consent {
  from: time.Date,
  through: time.Date,
  weekly_limit: Amount,
  signed: time.Date,
  record: Name,  // Where the consent is written down.
}
  where from <= through, "a consent can't end before it starts",
    // Otherwise it would turn a minimum that's already been paid into a deferred one.
    signed <= from, "a consent can't start before it's signed"

pub spec fn Consent.covers(self, ending: time.Date) -> Bool { @from <= ending <= @through }

// Consents that overlap don't add up. The one with the highest limit applies.
pub spec fn Participant.applies(self, consent: Consent, ending: time.Date) -> Bool {
  @consents.has(consent) and consent.covers(ending) and every other in @consents {
    if other.covers(ending) { other.weekly_limit <= consent.weekly_limit }
  }
}

// The most that they've agreed to defer in the week that ends on this day.
pub spec fn Participant.limit_for(self, ending: time.Date) -> Usd {
  @consents.filter(consent => consent.covers(ending)).map(consent => consent.weekly_limit).max()
    else 0
}

pub fn Participant.consent_for(self, ending: time.Date) -> Consent? {
  claim (result is none) == @consents.all(consent => not consent.covers(ending))
  claim if result is some(chosen) { @applies(chosen, ending) }
  claim (result?.weekly_limit else 0) == @limit_for(ending)

  @consents
    .filter(consent => consent.from <= ending <= consent.through)
    .max_by(consent => consent.weekly_limit)
}

pub data Terms {
  pool_percent: Percent,  // The part of a cycle's profit that goes into the pool.
  cycle_weeks: CycleWeeks,
  participants: List<Participant>,
  recoupment: Recoupment? = none,
}

// Once the investors have their capitalization back, the pool is `pool_percent`.
pub data Recoupment { capitalization: Capitalization, pool_percent: Percent }

// Running costs are everything but the royalties that this pool pays.
pub data Week { ending: time.Date, receipts: Amount, running_costs: Amount }

pub fn Week.profit(self) -> Usd { @receipts - @running_costs }
