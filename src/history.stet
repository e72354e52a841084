// One domain's history of parent DS records.
import ./ds

// A notice's word that, from `at`, the parent holds these records and no others.
// `message` is the notice's number in the mailbox.
pub data Confirmation { at: Moment, message: Int, records: Set<ds.Record> }

// What the parent held from `from` up to, but not including, `until`.
pub data Entry {
  from: Moment,
  until: Moment?,  // none for the latest entry
  records: Set<ds.Record>,
  messages: List<Int>,  // the notices that are dated `from`
  is_disputed: Bool,    // those notices disagree, so `records` has just what they all list
}

pub fn Entry.covers(self, moment: Moment) -> Bool {
  claim result == (@from <= moment and not (@until is some(end) and end <= moment))

  @from <= moment and (@until is none or @until is some(end) and moment < end)
}

pub type History { pub readonly entries: List<Entry> = [] }
  // The entries are in order of confirmation time.
  claim every i in 0..@entries.size {
    every j in i + 1..@entries.size { @entries[i].from < @entries[j].from }
  }

  // Each entry lasts until the next begins, and the last has no end.
  claim every i in 1..@entries.size { @entries[i - 1].until == @entries[i].from }
  claim if @entries.size > 0 { @entries[@entries.size - 1].until is none }

pub proof fn entries_never_overlap(history: History, i: Size, j: Size, moment: Moment) {
  require i < j < history.entries.size
  claim not (history.entries[i].covers(moment) and history.entries[j].covers(moment))
}

// The confirmations may be in any order.
pub fn History.of(confirmations: [Confirmation]) -> History {
  // There's an entry for each time of confirmation, and for no other time.
  claim every confirmation in confirmations {
    any entry in result.entries { entry.from == confirmation.at }
  }

  claim every entry in result.entries {
    any confirmation in confirmations { confirmation.at == entry.from }
  }

  // An entry has exactly the records that every confirmation of its time lists.
  claim every entry in result.entries {
    every record: ds.Record {
      entry.records.has(record) == all_list(confirmations, entry.from, record)
    }
  }

  in_order = confirmations.sorted_by(each => each.at)
  var history = History {}
  for done, confirmation in in_order {
    invariant every i in 0..done {
      any entry in history.entries { entry.from == in_order[i].at }
    }

    invariant every entry in history.entries {
      any i in 0..done { in_order[i].at == entry.from }
    }

    invariant every entry in history.entries {
      every record: ds.Record {
        entry.records.has(record) == all_list(in_order[..done], entry.from, record)
      }
    }

    history.append(confirmation)
  }

  history
}

spec fn all_list(confirmations: [Confirmation], at: Moment, record: ds.Record) -> Bool {
  every confirmation in confirmations {
    if confirmation.at == at { confirmation.records.has(record) }
  }
}

fn History.append(edit self, confirmation: Confirmation) {
  require @entries.is_empty() or @entries[@entries.size - 1].from <= confirmation.at

  if not @entries.is_empty() {
    edit latest = @entries[@entries.size - 1]
    if latest.from == confirmation.at {
      if latest.records != confirmation.records { latest.is_disputed = true }
      latest.records.retain_all(confirmation.records)
      latest.messages.push(confirmation.message)
      return
    }

    latest.until = confirmation.at
  }

  @entries.push(Entry {
    from: confirmation.at,
    until: none,
    records: confirmation.records,
    messages: [confirmation.message],
    is_disputed: false,
  })
}
