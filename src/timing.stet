// What every kind of need shares: the TTL, the verdicts and the wait after a confirmation. Finding
// that confirmation is left to plain_record.stet and removal.stet.
import ./history { Entry, History }

pub const max_ttl_seconds = 2_147_483_647  // This limit comes from RFC 2181.

pub type TtlSeconds = Int where 0 <= it <= max_ttl_seconds

pub fn parse_ttl(word: Str) -> TtlSeconds? { TtlSeconds.of(try word.parse_digits(10)) }

// Each `entry` is a position in the history that the step was judged by.
pub type Verdict =
  | in_time(entry: Size)    // the matching confirmation
  | too_early(entry: Size)  // the confirmation that the step should have waited for
  // Only a plain record gets these.
  | withdrawn(entry: Size)  // the notice that dropped the record for good, no later than the step
  | unconfirmed
  // Only a removal gets these.
  | not_removed(entry: Size)  // the latest
  | unlisted_record
  | unlisted_domain

pub spec fn comes_before(step_at: Moment, confirmed_at: Moment, ttl: Int) -> Bool {
  step_at.micros() < confirmed_at.micros() + ttl * 1_000_000
}

// Judges a step whose matching confirmation is the entry at `index`.
pub fn judge_wait(history: History, index: Size, ttl: TtlSeconds, step_at: Moment) -> Verdict {
  waited = step_at - history.entries[index].from
  if waited < Duration.from_seconds(ttl) { :too_early(index) } else { :in_time(index) }
}

// The first moment at which a step may rely on this confirmation.
pub fn safe_from(entry: Entry, ttl: TtlSeconds) -> Moment {
  claim if is_before_year_10000(entry.from) {
    result.micros() == entry.from.micros() + ttl * 1_000_000
  }

  entry.from + Duration.from_seconds(ttl)
}

// No later date is read from a notice. Some 10,000 years on, a sum of times would be clamped.
pub spec fn is_before_year_10000(moment: Moment) -> Bool {
  moment.micros() < 253_402_300_800_000_000
}
