// Decides whether a rollover step waited long enough for a DS record to leave the parent.
import ./ds
import ./history { Confirmation, Entry, History }
import ./timing { TtlSeconds, Verdict }

// What has to be gone.
pub type Target = record(ds.Record) | all

// Judges a step, taken at `step_at`, that needs the removal of `target`.
pub fn judge(past: History, ttl: TtlSeconds, target: Target, step_at: Moment) -> Verdict {
  entries = past.entries
  if find_match(past, target, step_at) is some(index) {
    return timing.judge_wait(past, index, ttl, step_at)
  }

  if entries.any(entry => lists(entry, target)) { return :not_removed(entries.size - 1) }
  if target is :all { :unlisted_domain } else { :unlisted_record }
}

spec fn includes(records: Set<ds.Record>, target: Target) -> Bool {
  match target {
    :record(record) => records.has(record)
    :all => records.size > 0
  }
}

// By the notices alone: one of them lists the target, and every later date up to `moment` has a
// partial notice.
pub spec fn may_have_held(confirmations: [Confirmation], target: Target, moment: Moment) -> Bool {
  any source in confirmations {
    source.at <= moment and includes(source.records, target) and every later in confirmations {
      if source.at < later.at <= moment {
        any each in confirmations { each.at == later.at and each.is_partial }
      }
    }
  }
}

// The rule in terms of the notices alone: one of them is a whole TTL old at the step, and the
// parent can't have held the target from its date up to the step. A record was also listed before
// that.
pub spec fn has_waited(
  confirmations: [Confirmation],
  ttl: TtlSeconds,
  target: Target,
  step_at: Moment,
) -> Bool {
  any first in confirmations {
    not timing.comes_before(step_at, first.at, ttl)
      and (target is :all
        or any each in confirmations { each.at < first.at and includes(each.records, target) })
      and every each in confirmations {
        if first.at <= each.at <= step_at { not may_have_held(confirmations, target, each.at) }
      }
  }
}

fn find_match(past: History, target: Target, step_at: Moment) -> Size? {
  entries = past.entries
  last_listing = entries.find_last_where(entry => entry.from <= step_at and lists(entry, target))

  // A history that begins with no records shows that all are gone, but not that a given one was
  // ever there.
  if last_listing is none and target is :all and not lists(try entries.first(), target) { return 0 }

  start = try (last_listing else entries.find_where(entry => lists(entry, target)))
  start
    + try entries[start..].find_where(entry => not entry.is_partial and not lists(entry, target))
}

fn lists(entry: Entry, target: Target) -> Bool {
  match target {
    :record(record) => entry.records.has(record) or entry.unshared.has(record)
    :all => not (entry.records.is_empty() and entry.unshared.is_empty())
  }
}
