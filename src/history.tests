import ./samples { Key, added, confirmed, hour, records_of }

expect History.of([]).entries.is_empty()

test "entries are in order of time, and each ends where the next begins" {
  history = History.of([confirmed(9, [:second]), confirmed(1, [:first]), confirmed(5, [])])
  expect history.entries.map(entry => (entry.from, entry.until, entry.records)) == [
    (hour(1), some(hour(5)), records_of([:first])),
    (hour(5), some(hour(9)), records_of([])),
    (hour(9), none, records_of([:second])),
  ]
}

test "two copies of a notice make one entry" {
  history = History.of([confirmed(1, [:first, :second], 1), confirmed(1, [:second, :first], 2)])
  [entry] = history.entries else panic("expected one entry")
  expect entry.records == records_of([:first, :second])
  expect entry.messages == [1, 2] and not entry.is_disputed
}

test "notices of the same time that disagree confirm only what they share" {
  history = History.of([confirmed(1, [:first, :second]), confirmed(1, [:second, :twin])])
  [entry] = history.entries else panic("expected one entry")
  expect entry.records == records_of([:second]) and entry.is_disputed
}

test "an entry notes what only some of its notices list, and whether any is partial" {
  notices = [added(1, [:first, :twin]), confirmed(1, [:second, :twin]), confirmed(2, [:twin])]
  history = History.of(each(copy notices[..], notices.reversed()))
  expect history.entries.map(entry => (entry.unshared, entry.is_partial))
    == [(records_of([:first, :second]), true), (records_of([]), false)]
}

type Hour = Int where 0 <= it <= 3

test "the order of the notices doesn't matter" (notices: List<(Hour, List<Key>, Bool)>) {
  confirmations = notices.map(((hours, keys, is_partial)) => {
    Confirmation { ..confirmed(hours, keys), is_partial }
  })

  expect History.of(confirmations).entries == History.of(confirmations.reversed()).entries
}
