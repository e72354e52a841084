// Decides whether a rollover step waited long enough.
import ./ds
import ./history { Entry, History }

pub const max_ttl_seconds = 2_147_483_647  // This limit comes from RFC 2181.

pub type TtlSeconds = Int where 0 <= it <= max_ttl_seconds

pub fn parse_ttl(word: Str) -> TtlSeconds? { TtlSeconds.of(try word.parse_digits(10)) }

// Each `entry` is a position in the history that the step was judged by.
pub type Verdict =
  | in_time(entry: Size)    // the matching confirmation
  | too_early(entry: Size)  // the confirmation that the step should have waited for
  | withdrawn(entry: Size)  // the notice that dropped the record for good, no later than the step
  | unconfirmed

// The entry lists the record, and no later one has dropped it by the time of the step.
spec fn still_stands(entries: [Entry], index: Int, record: ds.Record, step_at: Moment) -> Bool {
  0 <= index < entries.size
    and entries[index].records.has(record)
    and every later in index + 1..entries.size {
      if entries[later].from <= step_at { entries[later].records.has(record) }
    }
}

// The matching confirmation is the earliest that still stands.
spec fn is_match(entries: [Entry], index: Int, record: ds.Record, step_at: Moment) -> Bool {
  still_stands(entries, index, record, step_at)
    and every earlier in 0..index { not still_stands(entries, earlier, record, step_at) }
}

spec fn comes_before(step_at: Moment, confirmed_at: Moment, ttl: Int) -> Bool {
  step_at.micros() < confirmed_at.micros() + ttl * 1_000_000
}

// Judges a step, taken at `step_at`, that needs the parent to hold `record`.
pub fn judge(history: History, ttl: TtlSeconds, record: ds.Record, step_at: Moment) -> Verdict {
  spec entries = history.entries
  claim match result {
    :in_time(entry) => is_match(entries, entry, record, step_at)
      and not comes_before(step_at, entries[entry].from, ttl)
    :too_early(entry) =>
      is_match(entries, entry, record, step_at) and comes_before(step_at, entries[entry].from, ttl)
    :withdrawn(_) | :unconfirmed => every index in 0..entries.size {
      not still_stands(entries, index, record, step_at)
    }
  }

  claim (result is :unconfirmed) == every entry in entries { not entry.records.has(record) }

  // The harm is a resolver that still caches an answer without the record. So if a step passes,
  // the history reaches back a whole TTL, and nothing that the parent served since then lacked it.
  claim if result is :in_time(_) {
    spec oldest_cached = step_at.micros() - ttl * 1_000_000
    entries.size > 0 and entries[0].from.micros() <= oldest_cached and every moment: Moment {
      every entry in entries {
        if oldest_cached <= moment.micros() and moment <= step_at and entry.covers(moment) {
          entry.records.has(record)
        }
      }
    }
  }

  index = find_match(history, record, step_at) else {
    last_held = history.entries.find_last_where(entry => entry.records.has(record))
    return if last_held is some(held) { :withdrawn(held + 1) } else { :unconfirmed }
  }

  waited = step_at - history.entries[index].from
  if waited < Duration.from_seconds(ttl) { :too_early(index) } else { :in_time(index) }
}

// The first moment at which a step may rely on this confirmation.
pub fn safe_from(entry: Entry, ttl: TtlSeconds) -> Moment {
  entry.from + Duration.from_seconds(ttl)
}

fn find_match(history: History, record: ds.Record, step_at: Moment) -> Size? {
  entries = history.entries
  last_without =
    entries.find_last_where(entry => entry.from <= step_at and not entry.records.has(record))
  start = if last_without is some(index) { index + 1 } else { 0 }
  start + try entries[start..].find_where(entry => entry.records.has(record))
}
