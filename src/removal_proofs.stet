// The lemmas behind the claims about removals.
part of removal

// `start` is the last entry up to the step that lists the target, or else the first after it.
proof fn first_gap_matches(past: History, start: Size, target: Target, step_at: Moment) {
  spec entries = past.entries

  require start < entries.size and is_listed(entries[start], target)
  require every later in start + 1..entries.size {
    if entries[later].from <= step_at { not is_listed(entries[later], target) }
  }

  require entries[start].from <= step_at
    or (target is not :all or start == 0)
      and every earlier in 0..start { not is_listed(entries[earlier], target) }

  claim every end in start..entries.size + 1 {
    if (every index in start..end {
      entries[index].is_partial or is_listed(entries[index], target)
    }) {
      (every earlier in 0..end { not still_stands(entries, earlier, target, step_at) })
        and if end < entries.size
            and not entries[end].is_partial
            and not is_listed(entries[end], target) {
              still_stands(entries, end, target, step_at)
            }
    }
  }

  prove every end in start..entries.size {
    if (every index in start..end + 1 {
      entries[index].is_partial or is_listed(entries[index], target)
    }) {
      may_hold(entries, end, target)
    }
  }
}

spec fn follows_notices(entry: Entry, confirmations: [Confirmation], target: Target) -> Bool {
  is_listed(entry, target)
      == (any each in confirmations { each.at == entry.from and includes(each.records, target) })
    and entry.is_partial == any each in confirmations { each.at == entry.from and each.is_partial }
}

proof fn may_hold_follows_notices(
  confirmations: [Confirmation],
  past: History,
  index: Size,
  target: Target,
) {
  require past.is_built_from(confirmations) and index < past.entries.size
  require every entry in past.entries { follows_notices(entry, confirmations, target) }
  claim may_hold(past.entries, index, target)
    == may_have_held(confirmations, target, past.entries[index].from)
}

// The rule of `is_gone`, in terms of the history.
spec fn stays_out(entries: [Entry], first: Int, target: Target, step_at: Moment) -> Bool {
  opaque
  0 <= first < entries.size
    and (target is :all or any earlier in 0..first { is_listed(entries[earlier], target) })
    and every later in first..entries.size {
      if entries[later].from <= step_at { not may_hold(entries, later, target) }
    }
}

proof fn gap_follows_notices(
  confirmations: [Confirmation],
  past: History,
  first: Size,
  target: Target,
  step_at: Moment,
) {
  spec entries = past.entries

  require past.is_built_from(confirmations) and first < entries.size
  require every entry in entries { follows_notices(entry, confirmations, target) }
  require every index in 0..entries.size {
    may_hold(entries, index, target) == may_have_held(confirmations, target, entries[index].from)
  }

  claim is_gone(confirmations, target, entries[first].from, step_at)
    == stays_out(entries, first, target, step_at)

  prove (any each in confirmations {
    each.at < entries[first].from and includes(each.records, target)
  }) == any earlier in 0..first { is_listed(entries[earlier], target) }
}

proof fn passes_exactly_after_gap(past: History, ttl: TtlSeconds, target: Target, step_at: Moment) {
  spec entries = past.entries
  claim (judge(past, ttl, target, step_at) is :in_time(_)) == any first in 0..entries.size {
    not timing.comes_before(step_at, entries[first].from, ttl)
      and stays_out(entries, first, target, step_at)
  }

  // Going back from an entry without the target leads to the one that removed it.
  prove every first in 0..entries.size {
    if stays_out(entries, first, target, step_at) and entries[first].from <= step_at {
      any index in 0..first + 1 { still_stands(entries, index, target, step_at) }
    }
  }
}
