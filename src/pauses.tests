// Whole runs in which the operator pauses a quality.
import ./broadcasts { outcome }

// The 1080p of news fits only while its 720p is paused, and then leaves no room for the 720p of
// kids.
fn after_pauses(lines: Str) -> (Bool, Bool) {
  sequences = outcome("""
    broadcast length 1m
    network delay 20ms
    channel news deadline 4s
    quality 360p cost 400ms
    quality 720p cost 1.4s
    quality 1080p cost 1.5s
    channel kids priority 2 deadline 4s
    quality 360p cost 600ms
    quality 720p cost 800ms
    worker oslo slots 2
    {lines}
    """)
  (sequences[2].contains("#"), sequences[4].contains("."))
}

// From 11s, the first piece of 1080p would be recorded at 24s, and from 48s at 60s, which is the
// last.
test "a pause costs another quality just when it lasts until a piece is tried" {
  (times, is_long_enough) = each(
    ("from 11s until 24s", false),
    ("from 11s until 24001ms", true),
    ("from 11s until 20s\npause news quality 720p from 20s until 30s", true),
    ("from 11s until 30s\npause news quality 1080p from 20s until 28s", false),
    ("from 0s until 2s", false),
    ("from 0s until 2001ms", true),
    ("from 48s", true),
    ("from 49s", false),
  )
  expect after_pauses("pause news quality 720p {times}") == (is_long_enough, is_long_enough)
}
