import ./history { Confirmation }
import ./samples { confirmed, hour, record_of }

const day = 86_400

// Judges a step that needs the second key's record.
fn verdict_at(step_at: Moment, confirmations: [Confirmation], ttl: TtlSeconds = day) -> Verdict {
  judge(History.of(confirmations), ttl, record_of(:second), step_at)
}

test "a step passes from the very moment that the TTL runs out" {
  notices = [confirmed(0, [:first]), confirmed(10, [:first, :second])]
  expect verdict_at(each(hour(-1), hour(9), hour(10), hour(34) - 1us), notices) == :too_early(1)
  expect verdict_at(each(hour(34), hour(1000)), notices) == :in_time(1)
}

test "with a TTL of 0, a step still waits for the confirmation" {
  expect verdict_at(hour(10) - 1us, [confirmed(10, [:second])], 0) == :too_early(0)
  expect verdict_at(hour(10), [confirmed(10, [:second])], 0) == :in_time(0)
}

test "a later notice that keeps the record doesn't restart the wait" {
  notices = [confirmed(0, [:first, :second]), confirmed(23, [:second])]
  expect verdict_at(hour(24), notices) == :in_time(0)
}

test "the wait starts again if the record is dropped and put back" {
  notices = [confirmed(0, [:second]), confirmed(30, [:first]), confirmed(40, [:second])]
  expect verdict_at(hour(29), notices) == :in_time(0)
  expect verdict_at(hour(each(30, 40, 63)), notices) == :too_early(2)
  expect verdict_at(hour(64), notices) == :in_time(2)
}

test "a record that was dropped for good confirms no later step" {
  notices = [confirmed(0, [:second]), confirmed(30, []), confirmed(35, [:first])]
  expect verdict_at(hour(each(30, 99)), notices) == :withdrawn(1)
}

test "another record with the same key tag isn't a confirmation" {
  expect verdict_at(hour(99), [confirmed(0, [:twin])]) == :unconfirmed
  expect verdict_at(hour(99), []) == :unconfirmed
}

test "a notice from the far future confirms nothing yet" {
  expect verdict_at(hour(0), [confirmed(60_000_000, [:second])], timing.max_ttl_seconds)
    == :too_early(0)
}
