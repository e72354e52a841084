// One domain's history of parent DS records.
import ./ds

// A notice's word that, from `at`, the parent holds these records, and no others unless it's
// partial. `message` is the notice's number in the mailbox.
pub data Confirmation { at: Moment, message: Int, records: Set<ds.Record>, is_partial: Bool }

// What the parent held from `from` up to, but not including, `until`.
pub data Entry {
  from: Moment,
  until: Moment?,  // none for the latest entry
  records: Set<ds.Record>,
  messages: List<Int>,  // the notices that are dated `from`
  is_disputed: Bool,  // those notices disagree, so `records` has just what they all list
  unshared: Set<ds.Record>,  // what only some of them list
  is_partial: Bool,  // one of them is, so the parent may also hold all that it may have before
}

pub fn Entry.covers(self, moment: Moment) -> Bool {
  claim result == (@from <= moment and not (@until is some(end) and end <= moment))

  @from <= moment and (@until is none or @until is some(end) and moment < end)
}

pub type History { pub readonly entries: List<Entry> = [] }
  // The entries are in order of confirmation time.
  claim every i in 0..@entries.size {
    every j in i + 1..@entries.size { @entries[i].from < @entries[j].from }
  }

  // Each entry lasts until the next begins, and the last has no end.
  claim every i in 1..@entries.size { @entries[i - 1].until == @entries[i].from }
  claim if @entries.size > 0 { @entries[@entries.size - 1].until is none }

pub proof fn entries_never_overlap(history: History, i: Size, j: Size, moment: Moment) {
  require i < j < history.entries.size
  claim not (history.entries[i].covers(moment) and history.entries[j].covers(moment))
}

// There's an entry for each time of confirmation, and for no other time. All that's in it
// comes from the confirmations of that time.
pub spec fn History.is_built_from(self, confirmations: [Confirmation]) -> Bool {
  (every confirmation in confirmations {
    any entry in @entries { entry.from == confirmation.at }
  })
    and (every entry in @entries {
      any confirmation in confirmations { confirmation.at == entry.from }
    })
    and every entry in @entries { sums_up(entry, confirmations) }
}

// The confirmations may be in any order.
pub fn History.of(confirmations: [Confirmation]) -> History {
  claim result.is_built_from(confirmations)

  in_order = confirmations.sorted_by(each => each.at)
  var history = History {}
  for done, confirmation in in_order {
    // The history so far is built from the confirmations that are done.
    invariant every i in 0..done {
      any entry in history.entries { entry.from == in_order[i].at }
    }

    // And each entry sums up those of its own time.
    invariant every entry in history.entries { sums_up(entry, in_order[..done]) }

    history.append(confirmation, proof_only(in_order[..done]))
  }

  prove every entry in history.entries { sums_up(entry, confirmations) } by {
    order_is_ignored(entry, in_order, confirmations)
  }

  history
}

pub spec fn sums_up(entry: Entry, confirmations: [Confirmation]) -> Bool {
  merges(entry, dated(confirmations, entry.from))
    and gathers(entry, dated(confirmations, entry.from))
}

spec fn dated(confirmations: [Confirmation], at: Moment) -> [Confirmation] {
  confirmations.filter(each => each.at == at)
}

// The entry has exactly the records that all of these list, and names each of them once. It's
// disputed exactly when one of them lists more.
spec fn merges(entry: Entry, sources: [Confirmation]) -> Bool {
  opaque
  sources.size > 0
    and (every record: ds.Record {
      entry.records.has(record) == every source in sources { source.records.has(record) }
    })
    and is_permutation(entry.messages, sources.map(source => source.message))
    and entry.is_disputed == any source in sources { source.records != entry.records }
}

// The entry has noted exactly the records that any of these lists, and whether any is partial.
spec fn gathers(entry: Entry, sources: [Confirmation]) -> Bool {
  opaque
  (every record: ds.Record {
    (entry.records.has(record) or entry.unshared.has(record))
      == any source in sources { source.records.has(record) }
  }) and entry.is_partial == any source in sources { source.is_partial }
}

// `earlier` is the confirmations that have been appended so far.
fn History.append(edit self, confirmation: Confirmation, earlier: ProofOnly<[Confirmation]>) {
  require @entries.is_empty() or @entries[@entries.size - 1].from <= confirmation.at
  proved require every each in earlier {
    any entry in @entries { entry.from == each.at }
  }

  proved require every entry in @entries { sums_up(entry, earlier) }
  claim every entry in @entries { sums_up(entry, earlier + [confirmation]) }

  prove every entry in @entries {
    if entry.from != confirmation.at { sums_up(entry, earlier + [confirmation]) }
  }

  if not @entries.is_empty() {
    edit latest = @entries[@entries.size - 1]
    if latest.from == confirmation.at {
      spec before = latest
      if latest.records != confirmation.records {
        latest.is_disputed = true
        latest.unshared.add_all(latest.records.difference(confirmation.records))
        latest.unshared.add_all(confirmation.records.difference(latest.records))
      }

      latest.records.retain_all(confirmation.records)
      if confirmation.is_partial { latest.is_partial = true }
      latest.messages.push(confirmation.message)
      proof merges_one_more(before, latest, dated(earlier, before.from), confirmation)
      proof gathers_one_more(before, latest, dated(earlier, before.from), confirmation)
      prove sums_up(latest, earlier + [confirmation])
      return
    }

    latest.until = confirmation.at
  }

  prove dated(earlier, confirmation.at).size == 0
  @entries.push(Entry {
    from: confirmation.at,
    until: none,
    records: confirmation.records,
    messages: [confirmation.message],
    is_disputed: false,
    unshared: Set(),
    is_partial: confirmation.is_partial,
  })
}

pub proof fn holds_what_all_list(entry: Entry, confirmations: [Confirmation], record: ds.Record) {
  require sums_up(entry, confirmations)
  claim entry.records.has(record) == every each in confirmations {
    if each.at == entry.from { each.records.has(record) }
  }
}

pub proof fn notes_what_any_lists(entry: Entry, confirmations: [Confirmation]) {
  require sums_up(entry, confirmations)
  claim every record: ds.Record {
    (entry.records.has(record) or entry.unshared.has(record))
      == any each in confirmations { each.at == entry.from and each.records.has(record) }
  }

  claim entry.is_partial == any each in confirmations { each.at == entry.from and each.is_partial }
}

proof fn gathers_one_more(
  before: Entry,
  after: Entry,
  sources: [Confirmation],
  next: Confirmation,
) {
  require gathers(before, sources)
  require every record: ds.Record {
    (after.records.has(record) or after.unshared.has(record))
      == (before.records.has(record) or before.unshared.has(record) or next.records.has(record))
  }

  require after.is_partial == (before.is_partial or next.is_partial)
  claim gathers(after, sources + [next])
}

proof fn merges_one_more(before: Entry, after: Entry, sources: [Confirmation], next: Confirmation) {
  require merges(before, sources)
  require every record: ds.Record {
    after.records.has(record) == (before.records.has(record) and next.records.has(record))
  }

  require after.messages == before.messages + [next.message]
  require after.is_disputed == (before.is_disputed or before.records != next.records)
  claim merges(after, sources + [next])

  prove if before.records == next.records { after.records == before.records }
  prove if after.records == sources[0].records { after.records == before.records }
  prove (sources + [next])[sources.size] == next
  prove every i in 0..sources.size { identical((sources + [next])[i], sources[i]) }
}

proof fn order_is_ignored(entry: Entry, one: [Confirmation], other: [Confirmation]) {
  require is_permutation(one, other)
  claim if sums_up(entry, one) { sums_up(entry, other) }

  // Filtering by date keeps the two lists permutations of each other.
  permutation_filter(one, other, each => each.at == entry.from)
  prove is_permutation(dated(one, entry.from), dated(other, entry.from))
  permutation_map(dated(one, entry.from), dated(other, entry.from), source => source.message)
}
