import ./history { Confirmation }
import ./samples { added, confirmed, hour, record_of }

const day = 86_400

fn old_record() -> Target { :record(record_of(:first)) }

fn verdict_at(
  step_at: Moment,
  target: Target,
  confirmations: [Confirmation],
  ttl: TtlSeconds = day,
) -> Verdict {
  judge(History.of(confirmations), ttl, target, step_at)
}

test "a removal passes from the very moment that the TTL runs out" {
  target = each(old_record(), :all)
  notices = [confirmed(0, [:first]), confirmed(10, []), confirmed(20, [])]
  early = each(hour(-1), hour(9), hour(10), hour(34) - 1us)
  expect verdict_at(early, target, notices) == :too_early(1)
  expect verdict_at(each(hour(34), hour(1000)), target, notices) == :in_time(1)
}

test "with a TTL of 0, a step still waits for the removal" {
  notices = [confirmed(0, [:first]), confirmed(10, [:second])]
  expect verdict_at(hour(10) - 1us, old_record(), notices, 0) == :too_early(1)
  expect verdict_at(hour(10), old_record(), notices, 0) == :in_time(1)
}

test "the wait starts again if the record is put back" {
  target = each(old_record(), :all)
  undone = [confirmed(0, [:first]), confirmed(10, []), confirmed(40, [:first])]
  expect verdict_at(hour(39), target, undone) == :in_time(1)
  expect verdict_at(hour(each(40, 99)), target, undone) == :not_removed(2)

  redone = undone[..] + [confirmed(50, [])]
  expect verdict_at(hour(each(40, 50, 73)), target, redone) == :too_early(3)
  expect verdict_at(hour(74), target, redone) == :in_time(3)
}

test "a record that no notice lists is never removed, even if it shares a key tag" {
  notices = [confirmed(0, [:second]), confirmed(10, [])]
  expect verdict_at(hour(99), :record(record_of(:twin)), notices) == :unlisted_record
  expect verdict_at(hour(99), old_record(), []) == :unlisted_record
}

test "a record isn't removed by a notice from before it was listed" {
  notices = [confirmed(0, [:second]), confirmed(50, [:first]), confirmed(60, [:second])]
  expect verdict_at(hour(40), old_record(), notices) == :too_early(2)
  expect verdict_at(hour(40), old_record(), notices[..2]) == :not_removed(1)
}

test "a first entry with no records removes all, but no history doesn't" {
  notices = [confirmed(0, []), confirmed(10, []), confirmed(50, [:first])]
  expect verdict_at(hour(each(-1, 23)), :all, notices) == :too_early(0)
  expect verdict_at(hour(24), :all, notices) == :in_time(0)
  expect verdict_at(hour(24), :all, []) == :unlisted_domain
}

test "notices that disagree remove only what none of them lists" {
  notices = [confirmed(0, [:first, :twin]), confirmed(10, []), confirmed(10, [:first])]
  expect verdict_at(hour(99), each(old_record(), :all), notices) == :not_removed(1)
  expect verdict_at(hour(99), :record(record_of(:twin)), notices) == :in_time(1)
}

test "an entry with a partial notice removes nothing, and nor does it bring a record back" {
  partial = [confirmed(0, [:first]), added(10, [:second]), added(20, [:twin]), confirmed(20, [])]
  expect verdict_at(hour(99), old_record(), partial) == :not_removed(2)

  notices = partial[..] + [confirmed(30, [:second]), added(40, [:twin])]
  expect verdict_at(hour(53), old_record(), notices) == :too_early(3)
  expect verdict_at(hour(54), old_record(), notices) == :in_time(3)
}

test "a notice from the far future removes nothing yet" {
  notices = [confirmed(0, [:first]), confirmed(60_000_000, [])]
  expect verdict_at(hour(99), each(old_record(), :all), notices, timing.max_ttl_seconds)
    == :too_early(1)
}
