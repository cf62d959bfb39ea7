import ./parse { parse }

fn explained(status: Status) -> Text {
  text = "broadcast length 1m\nchannel news deadline 4s\nquality 4k cost 1s\nworker a\nworker b"
  explain(parse(text).plan, status)
}

expect clock(65_000) == "1:05"
expect clock(3_600_020) == "60:00.020"

test "a gap's story always says how it ended" {
  expect explained(:missing([])) == "GAP: its deadline passed before it could be sent"
  expect explained(:missing([:no_slot, :sent(0), :duplicated(1), :ran_late(0)]))
    == "GAP: waited for a slot; sent to a; duplicated on b; a ran late; its deadline passed"
}

test "a suspension says what was short" {
  expect explained(:suspended(:short(:capacity(2001, 2000, []))))
    == "suspended: needs 2.01 slots in all, but there are 2.00 even with every worker well"
  expect explained(:suspended(:short(:too_slow)))
    == "suspended: no available worker is fast enough for its deadline"
  expect explained(:suspended(:short(:crowded_out(0))))
    == "suspended: news 4k missed a piece for want of a slot"
}
