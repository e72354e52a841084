// Decides whether a rollover step waited long enough for the parent to hold a DS record.
import ./ds
import ./history { Confirmation, Entry, History }
import ./timing { TtlSeconds, Verdict }

// The entry lists the record, and no later one has dropped it by the time of the step.
spec fn still_stands(entries: [Entry], index: Int, record: ds.Record, step_at: Moment) -> Bool {
  0 <= index < entries.size
    and entries[index].records.has(record)
    and every later in index + 1..entries.size {
      if entries[later].from <= step_at { entries[later].records.has(record) }
    }
}

// The matching confirmation is the earliest that still stands.
spec fn is_match(entries: [Entry], index: Int, record: ds.Record, step_at: Moment) -> Bool {
  still_stands(entries, index, record, step_at)
    and every earlier in 0..index { not still_stands(entries, earlier, record, step_at) }
}

// Judges a step, taken at `step_at`, that needs the parent to hold `record`.
pub fn judge(history: History, ttl: TtlSeconds, record: ds.Record, step_at: Moment) -> Verdict {
  spec entries = history.entries
  claim match result {
    :in_time(entry) => is_match(entries, entry, record, step_at)
      and not timing.comes_before(step_at, entries[entry].from, ttl)
    :too_early(entry) => is_match(entries, entry, record, step_at)
      and timing.comes_before(step_at, entries[entry].from, ttl)
    :withdrawn(_) | :unconfirmed => every index in 0..entries.size {
      not still_stands(entries, index, record, step_at)
    }
    :not_removed(_) | :unlisted_record | :unlisted_domain => false
  }

  claim (result is :unconfirmed) == every entry in entries { not entry.records.has(record) }

  // A withdrawal is the entry right after the last that lists the record, and the step isn't
  // earlier.
  claim if result is :withdrawn(entry) {
    0 < entry < entries.size
      and entries[entry - 1].records.has(record)
      and entries[entry].from <= step_at
      and every later in entry..entries.size { not entries[later].records.has(record) }
  }

  // The harm is a resolver that still caches an answer without the record. So if a step passes,
  // the history reaches back a whole TTL, and nothing that the parent served since then lacked it.
  claim if result is :in_time(_) {
    spec oldest_cached = step_at.micros() - ttl * 1_000_000
    entries.size > 0 and entries[0].from.micros() <= oldest_cached and every moment: Moment {
      every entry in entries {
        if oldest_cached <= moment.micros() and moment <= step_at and entry.covers(moment) {
          entry.records.has(record)
        }
      }
    }
  }

  index = find_match(history, record, step_at) else {
    last_held = history.entries.find_last_where(entry => entry.records.has(record))
    return if last_held is some(held) { :withdrawn(held + 1) } else { :unconfirmed }
  }

  timing.judge_wait(history, index, ttl, step_at)
}

// The rule in terms of the notices alone: one of them is a whole TTL old at the step, and every one
// from its date up to the step lists the record.
pub spec fn has_waited(
  confirmations: [Confirmation],
  ttl: TtlSeconds,
  record: ds.Record,
  step_at: Moment,
) -> Bool {
  any first in confirmations {
    not timing.comes_before(step_at, first.at, ttl) and every each in confirmations {
      if first.at <= each.at <= step_at { each.records.has(record) }
    }
  }
}

pub proof fn passes_exactly_after_waiting(
  confirmations: [Confirmation],
  past: History,
  ttl: TtlSeconds,
  record: ds.Record,
  step_at: Moment,
) {
  require past.is_built_from(confirmations)
  claim (judge(past, ttl, record, step_at) is :in_time(_))
    == has_waited(confirmations, ttl, record, step_at)

  prove every entry in past.entries {
    entry.records.has(record) == every each in confirmations {
      if each.at == entry.from { each.records.has(record) }
    }
  } by {
    history.holds_what_all_list(entry, confirmations, record)
  }

  if judge(past, ttl, record, step_at) is :in_time(index) {
    since = past.entries[index].from
    prove every entry in past.entries {
      if since <= entry.from <= step_at { entry.records.has(record) }
    }

    prove every each in confirmations {
      if since <= each.at <= step_at { each.records.has(record) }
    }
  }
}

// A step that's too early is before `safe_from`. Put off, it passes from that moment and no sooner,
// unless a notice has dropped its record by then.
pub proof fn passes_first_at_safe_from(
  history: History,
  ttl: TtlSeconds,
  record: ds.Record,
  step_at: Moment,
  put_off_to: Moment,
) {
  require step_at <= put_off_to

  spec entries = history.entries
  claim if judge(history, ttl, record, step_at) is :too_early(entry)
      and timing.is_before_year_10000(entries[entry].from) {
    spec safe = timing.safe_from(entries[entry], ttl)
    spec verdict = judge(history, ttl, record, put_off_to)
    step_at < safe
      and (if put_off_to < safe { verdict is not :in_time(_) })
      and (if put_off_to >= safe and still_stands(entries, entry, record, put_off_to) {
        verdict == :in_time(entry)
      })
  }
}

fn find_match(history: History, record: ds.Record, step_at: Moment) -> Size? {
  entries = history.entries
  last_without =
    entries.find_last_where(entry => entry.from <= step_at and not entry.records.has(record))
  start = if last_without is some(index) { index + 1 } else { 0 }
  start + try entries[start..].find_where(entry => entry.records.has(record))
}
