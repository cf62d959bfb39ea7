// Loads are only averages, so a quality may seem to fit and still miss a piece for want of a slot.
// That's crowding. This decides which gaps count as such, and keeps the bans that follow from them.
import ./reasons { Step, only_lacked_a_slot }
import ./scenario { Millis, Plan, QualityId, Time }
import ./sequence { Sequence }
import ./timetable { Timetable }

// A quality that's given up for crowding again within this many steady periods has relapsed. It's
// also the most that a relapse can add to the wait.
const probation = 8

data Gap { quality: QualityId, steps: List<Step> }

// A quality is kept out for a while after it was given up to make room for `victim`.
pub data Ban { victim: QualityId, length: Int, ends_at: Time }

pub type Crowding {
  gaps: List<Gap> = [],  // Those that haven't been looked at yet.
  latest_bans: Map<QualityId, Ban> = Map(),
}

pub fn Crowding.new() -> Crowding { Crowding {} }

pub fn Crowding.note_gap(edit self, quality: QualityId, steps: [Step]) {
  @gaps.push(Gap { quality, steps })
}

// Returns the quality that was last crowded out since the previous call, if any was.
pub fn Crowding.take_victim(
  edit self,
  plan: Plan,
  timetable: Timetable,
  sequences: [Sequence],
  now: Time,
) -> QualityId? {
  claim if result is some(victim) { timetable.counts(victim, now) }

  victim =
    @gaps.last_where(gap => gap.is_crowding(plan, timetable, sequences[gap.quality], now))?.quality
  @gaps.clear()
  victim
}

// Giving up another quality helps only an optional one that's still on air. A basic one can take
// any optional piece's slot anyway.
fn Gap.is_crowding(self, plan: Plan, timetable: Timetable, sequence: Sequence, now: Time) -> Bool {
  quality = plan.qualities[@quality]
  not quality.is_basic
    and only_lacked_a_slot(@steps)
    and timetable.counts(@quality, now)
    and not quality.pauses.cover(now)
    and not sequence.is_suspended()
    and not sequence.is_set_aside()
}

// A ban holds only while its victim's channel counts.
pub fn Crowding.ban_in_force(self, id: QualityId, timetable: Timetable, now: Time) -> Ban? {
  claim if result is some(ban) { timetable.counts(ban.victim, now) }

  ban = try @latest_bans.get(id)
  if now <= ban.ends_at and timetable.counts(ban.victim, now) { ban } else { none }
}

// Each failed return costs viewers a gap, so the wait doubles with each relapse.
pub fn Crowding.ban(edit self, id: QualityId, victim: QualityId, steady: Millis, now: Time) {
  longest = probation * steady
  length = if @latest_bans.get(id) is some(last) and now <= last.ends_at + longest {
    min(2 * last.length + steady, longest)
  } else {
    0
  }

  @latest_bans[id] = Ban { victim, length, ends_at: now + length }
}

// A quality that's no longer set aside waits just `steady`, whatever its relapses had added.
pub fn Crowding.end_ban(edit self, id: QualityId, at: Time) {
  if edit @latest_bans.get(id) is some(ban) { ban.ends_at = min(ban.ends_at, at) }
}
