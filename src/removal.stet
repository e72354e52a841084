// Decides whether a rollover step waited long enough for a DS record to leave the parent.
import ./ds
import ./history { Entry, History }
import ./timing { TtlSeconds, Verdict }

// What has to be gone.
pub type Target = record(ds.Record) | all

// Judges a step, taken at `step_at`, that needs the removal of `target`.
pub fn judge(past: History, ttl: TtlSeconds, target: Target, step_at: Moment) -> Verdict {
  entries = past.entries
  if find_match(past, target, step_at) is some(index) {
    return timing.judge_wait(past, index, ttl, step_at)
  }

  if entries.any(entry => lists(entry, target)) { return :not_removed(entries.size - 1) }
  if target is :all { :unlisted_domain } else { :unlisted_record }
}

fn find_match(past: History, target: Target, step_at: Moment) -> Size? {
  entries = past.entries
  last_listing = entries.find_last_where(entry => entry.from <= step_at and lists(entry, target))

  // A history that begins with no records shows that all are gone, but not that a given one was
  // ever there.
  if last_listing is none and target is :all and not lists(try entries.first(), target) { return 0 }

  start = try (last_listing else entries.find_where(entry => lists(entry, target)))
  start
    + try entries[start..].find_where(entry => not entry.is_partial and not lists(entry, target))
}

fn lists(entry: Entry, target: Target) -> Bool {
  match target {
    :record(record) => entry.listed.has(record)
    :all => not entry.listed.is_empty()
  }
}
