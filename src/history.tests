fn at_hour(hour: Int) -> Moment { Moment.from_seconds(1_800_000_000 + hour * 3600) }

fn version(number: versions.Number, hour: Int) -> Version {
  Version { number, published: at_hour(hour) }
}

fn older_store(listed: [Version]) -> History { up_to_date(none, listed, listed.last()) }

test "the highest number wins a tie, and wins if the clock was set back" {
  history = older_store([version(1, 10), version(2, 10), version(3, 14), version(4, 12)])
  expect history.current_at(at_hour(10) - 1ms) is :too_early
  expect history.current_at(at_hour(10)) == :version(version(2, 10))
  expect history.current_at(at_hour(each(12, 14, 99))) == :version(version(4, 12))
}

test "in an older store, a time is unknown where a pruned version may have been current" {
  history = older_store([version(3, 3), version(4, 4), version(7, 7)])
  expect history.current_at(at_hour(each(0, 2, 4, 6))) is :unknown
  expect history.current_at(at_hour(3)) == :version(version(3, 3))
  expect history.current_at(at_hour(7)) == :version(version(7, 7))
  expect older_store([version(1, 1), version(7, 7)]).current_at(at_hour(0)) is :too_early
}

test "lost versions may have any time if the clock was set back around them" {
  history = older_store([version(1, 1), version(2, 9), version(4, 5)])
  expect history.current_at(at_hour(each(0, 1, 4))) is :unknown
}

test "a version above the current one only counts if there's no telling" {
  listed = [version(1, 1), version(2, 2), version(3, 3)]
  saved = older_store(listed[..1])
  expect up_to_date(saved, listed, listed[1]).versions == listed[..2]
  expect up_to_date(none, listed, listed[1]).versions == listed
  expect up_to_date(saved, listed, none).versions == listed
  expect up_to_date(older_store([]), listed, none).versions.is_empty()
}

test "the current version counts, even if it has been deleted" {
  all = [version(1, 1), version(2, 2), version(3, 3)]
  expect up_to_date(none, each(all[..1], all[2..]), all[1]).versions.has(all[1])
}

test "a history that's out of order, or beyond its last number, isn't intact" {
  history = older_store([version(1, 1), version(Int.max_value(), 2)])
  expect history.is_intact()
  expect not History { ..history, last_number: 2 }.is_intact()
  expect not History { ..history, versions: history.versions.reversed() }.is_intact()
}
