// Decides whether a rollover step waited long enough for a DS record to leave the parent.
part removal_proofs

import ./ds
import ./history { Confirmation, Entry, History }
import ./timing { TtlSeconds, Verdict }

// What has to be gone.
pub type Target = record(ds.Record) | all

spec fn is_listed(entry: Entry, target: Target) -> Bool {
  includes(entry.records, target) or includes(entry.unshared, target)
}

// The parent may hold what an entry's notices list, there and for as long as the next are partial.
spec fn may_hold(entries: [Entry], index: Int, target: Target) -> Bool {
  0 <= index < entries.size and any source in 0..index + 1 {
    is_listed(entries[source], target)
      and every later in source + 1..index + 1 { entries[later].is_partial }
  }
}

// That's the owner's rule, which goes from one entry to the next.
pub proof fn holds_listed_or_carried(entries: [Entry], index: Size, target: Target) {
  require index < entries.size
  claim may_hold(entries, index, target)
    == (is_listed(entries[index], target)
      or entries[index].is_partial and may_hold(entries, index - 1, target))
}

spec fn removes(entries: [Entry], index: Int, target: Target) -> Bool {
  0 <= index < entries.size
    and not may_hold(entries, index, target)
    and (may_hold(entries, index - 1, target) or index == 0 and target is :all)
}

// The entry removes the target, and no later one has brought it back by the time of the step.
spec fn still_stands(entries: [Entry], index: Int, target: Target, step_at: Moment) -> Bool {
  removes(entries, index, target) and every later in index + 1..entries.size {
    if entries[later].from <= step_at { not may_hold(entries, later, target) }
  }
}

// The matching confirmation is the earliest removal that still stands.
spec fn is_match(entries: [Entry], index: Int, target: Target, step_at: Moment) -> Bool {
  still_stands(entries, index, target, step_at)
    and every earlier in 0..index { not still_stands(entries, earlier, target, step_at) }
}

// Judges a step, taken at `step_at`, that needs the removal of `target`.
pub fn judge(past: History, ttl: TtlSeconds, target: Target, step_at: Moment) -> Verdict {
  claim match result {
    :in_time(entry) => is_match(past.entries, entry, target, step_at)
      and not timing.comes_before(step_at, past.entries[entry].from, ttl)
    :too_early(entry) => is_match(past.entries, entry, target, step_at)
      and timing.comes_before(step_at, past.entries[entry].from, ttl)
    :not_removed(entry) => entry == past.entries.size - 1
      and any each in past.entries { is_listed(each, target) }
    :unlisted_record => target is not :all
      and every each in past.entries { not is_listed(each, target) }
    :unlisted_domain => target is :all and past.entries.is_empty()
    :withdrawn(_) | :unconfirmed => false
  }

  claim if result is not :in_time(_) | :too_early(_) {
    every index in 0..past.entries.size { not still_stands(past.entries, index, target, step_at) }
  }

  entries = past.entries
  if find_match(past, target, step_at) is some(index) {
    return timing.judge_wait(past, index, ttl, step_at)
  }

  if entries.any(entry => lists(entry, target)) { return :not_removed(entries.size - 1) }
  if target is :all { :unlisted_domain } else { :unlisted_record }
}

spec fn includes(records: Set<ds.Record>, target: Target) -> Bool {
  match target {
    :record(record) => records.has(record)
    :all => records.size > 0
  }
}

// By the notices alone: one of them lists the target, and every later date up to `moment` has a
// partial notice.
pub spec fn may_have_held(confirmations: [Confirmation], target: Target, moment: Moment) -> Bool {
  any source in confirmations {
    source.at <= moment and includes(source.records, target) and every later in confirmations {
      if source.at < later.at <= moment {
        any each in confirmations { each.at == later.at and each.is_partial }
      }
    }
  }
}

// The rule in terms of the notices alone: one of them is a whole TTL old at the step, and the
// target has been gone since its date.
pub spec fn has_waited(
  confirmations: [Confirmation],
  ttl: TtlSeconds,
  target: Target,
  step_at: Moment,
) -> Bool {
  any first in confirmations {
    not timing.comes_before(step_at, first.at, ttl)
      and is_gone(confirmations, target, first.at, step_at)
  }
}

// The parent can't have held the target from one moment up to the other. A record was listed
// before.
spec fn is_gone(
  confirmations: [Confirmation],
  target: Target,
  since: Moment,
  until: Moment,
) -> Bool {
  opaque
  (target is :all
      or any each in confirmations { each.at < since and includes(each.records, target) })
    and every each in confirmations {
      if since <= each.at <= until { not may_have_held(confirmations, target, each.at) }
    }
}

pub proof fn passes_exactly_after_waiting(
  confirmations: [Confirmation],
  past: History,
  ttl: TtlSeconds,
  target: Target,
  step_at: Moment,
) {
  require past.is_built_from(confirmations)
  claim (judge(past, ttl, target, step_at) is :in_time(_))
    == has_waited(confirmations, ttl, target, step_at)

  spec entries = past.entries
  prove every entry in entries { follows_notices(entry, confirmations, target) } by {
    history.notes_what_any_lists(entry, confirmations)
  }

  prove every index in 0..entries.size {
    may_hold(entries, index, target) == may_have_held(confirmations, target, entries[index].from)
  } by {
    may_hold_follows_notices(confirmations, past, index, target)
  }

  prove every index in 0..entries.size {
    is_gone(confirmations, target, entries[index].from, step_at)
      == stays_out(entries, index, target, step_at)
  } by {
    gap_follows_notices(confirmations, past, index, target, step_at)
  }

  passes_exactly_after_gap(past, ttl, target, step_at)
}

// The harm is a resolver that still caches the record. So if a step passes, the parent can't have
// served it at any moment since a TTL before.
pub proof fn is_in_no_cache(
  confirmations: [Confirmation],
  ttl: TtlSeconds,
  target: Target,
  step_at: Moment,
  moment: Moment,
) {
  require step_at.micros() - ttl * 1_000_000 <= moment.micros() and moment <= step_at
  claim if has_waited(confirmations, ttl, target, step_at) {
    not may_have_held(confirmations, target, moment)
  }
}

fn find_match(past: History, target: Target, step_at: Moment) -> Size? {
  claim match result {
    some(index) => is_match(past.entries, index, target, step_at)
    none => every index in 0..past.entries.size {
      not still_stands(past.entries, index, target, step_at)
    }
  }

  entries = past.entries
  last_listing = entries.find_last_where(entry => entry.from <= step_at and lists(entry, target))

  // A history that begins with no records shows that all are gone, but not that a given one was
  // ever there.
  if last_listing is none and target is :all and not lists(try entries.first(), target) { return 0 }

  start = try (last_listing else entries.find_where(entry => lists(entry, target)))
  proof first_gap_matches(past, start, target, step_at)
  start
    + try entries[start..].find_where(entry => not entry.is_partial and not lists(entry, target))
}

fn lists(entry: Entry, target: Target) -> Bool {
  claim result == is_listed(entry, target)

  match target {
    :record(record) => entry.records.has(record) or entry.unshared.has(record)
    :all => not (entry.records.is_empty() and entry.unshared.is_empty())
  }
}
