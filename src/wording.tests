import ./parse { parse }

fn sample_plan(more: Str = "") -> Plan {
  text = """
    broadcast length 1m steady 2.5s
    channel news deadline 4s
    quality 4k cost 1s
    channel kids deadline 4s
    quality 360p cost 1s
    quality 720p cost 1s
    worker a
    worker b
    {more}
    """
  parse(text).plan
}

fn explained(status: Status) -> Text {
  explain(sample_plan(), PieceId { quality: 0, number: 0 }, status)
}

expect clock(65_000) == "1:05"
expect clock(3_600_020) == "60:00.020"

test "a gap's story always says how it ended" {
  expect explained(:missing([])) == "GAP: its deadline passed before it could be sent"
  expect explained(:missing([:no_slot, :sent(0), :duplicated(1), :ran_late(0)]))
    == "GAP: waited for a slot; sent to a; duplicated on b; a ran late; its deadline passed"
}

test "a suspension says what was short" {
  expect explained(:suspended(:short(:capacity(2001, 2000, []))))
    == "suspended: needs 2.01 slots in all, but there are 2.00 even with every worker well"
  expect explained(:suspended(:short(:too_slow)))
    == "suspended: no available worker is fast enough for its deadline"
  expect explained(:suspended(:short(:crowded_out(0))))
    == "suspended: news 4k missed a piece for want of a slot"
}

test "a shortage names each worker that's unwell, and what's wrong with it" {
  (health, words) =
    each((Health.silent, "silent"), (:lagging, "reporting late"), (:slowed(40), "slowed to 40%"))
  troubles = [Trouble { worker: 0, health: :slowed(5) }, Trouble { worker: 1, health }]
  expect explained(:suspended(:short(:capacity(1500, 50, troubles))))
    == "suspended: needs 1.50 slots in all, but there are 0.05 with a slowed to 5%, b {words}"
}

test "the other reasons for a suspension have their own words" {
  (omission, words) = each(
    (Omission.short(:crowded_out(2)), "kids 720p missed a piece for want of a slot"),
    (:short(:no_room([])), "the workers that are fast enough for it have no room"),
    (
      :short(:no_room([Trouble { worker: 1, health: :silent }])),
      "the workers that are fast enough for it have no room, with b silent",
    ),
    (:settling, "waiting for capacity to stay steady for 2.5s"),
    (:awaiting_boundary, "waiting for a boundary that all of the channel's qualities share"),
    (:set_aside, "it published nothing in three tries, with every worker well"),
    (:paused, "paused by the operator"),
  )
  expect explained(:suspended(omission)) == "suspended: {words}"
}

test "each step has its own words, and names its own worker" {
  (step, words) = each(
    (Step.sent(1), "sent to b"),
    (:duplicated(1), "duplicated on b"),
    (:went_silent(1), "b went silent"),
    (:ran_late(1), "b ran late"),
    (:lost(1), "b lost it or never got it"),
    (:stopped(1), "b stopped for maintenance"),
    (:displaced(1), "gave up its slot on b to a basic piece"),
    (:no_slot, "waited for a slot"),
  )
  expect explained(:missing([step, :no_time]))
    == "GAP: {words}; no available worker could finish it in time"
}

test "a line of the trace names the time, the piece and the worker" {
  event = Event { at: 65_020, piece: PieceId { quality: 2, number: 7 }, change: :delivered(1) }
  expect describe_event(sample_plan(), event) == "1:05.020  kids 720p #7  back from b"
}

// The piece's recording ends at 6s, and it's due at 10s.
test "a gap names each worker whose maintenance overlaps its time, once and in order" {
  (lines, note) = each(
    ("maintenance a from 1s until 6s\nmaintenance b from 10s", ""),
    ("maintenance a from 1s until 6001ms", " (a under maintenance)"),
    ("maintenance b from 9999ms", " (b under maintenance)"),
    (
      "maintenance b from 1s\nmaintenance a from 7s until 8s\nmaintenance a from 9s",
      " (a under maintenance, b under maintenance)",
    ),
  )
  (plan, piece) = (sample_plan(lines), PieceId { quality: 2, number: 2 })
  expect describe_event(plan, Event { at: 10_050, piece, change: :published(:missing([:sent(0)])) })
    == "0:10.050  kids 720p #2  GAP: sent to a; its deadline passed{note}"
  expect explain(plan, piece, :ready(0, 7000)) == "published"
}
