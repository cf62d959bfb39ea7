// The pieces of one quality of one channel, and how many of them have been published.
import ./boundaries { Boundaries }
import ./periods { Periods, is_in_any }
import ./reasons { Omission, Shortage, Step, only_lacked_a_slot }
import ./scenario { Length, Millis, Plan, QualityId, Time, WorkerId }
import ./timing { Timing }
import ./tries { Outcome, Tries }

pub type Status =
  | ready(worker: WorkerId, at: Time)
  | missing(List<Step>)  // Once it's published, a missing piece is a gap.
  | suspended(Omission)

// The wait for `steady` counts from `last_seen_at`. There's no shortage if it's only the wait after
// being set aside.
data Suspension { shortage: Shortage?, last_seen_at: Time }

pub type Sequence {
  pub readonly timing: Timing,
  steady: Millis,
  boundaries: Boundaries,
  pauses: Periods,
  suspension: Suspension? = none,
  tries: Tries = Tries(),
  was_aside_until: Time = 0,
  pub readonly pieces: List<Status> = [],
  pub readonly published_count: Size = 0,
}
  claim @published_count <= @pieces.size

  // What has been published stays, in the same order.
  claim every method {
    @published_count >= old @published_count
      and every number in 0..old @published_count { @pieces[number] == (old @pieces)[number] }
  }

  // Only a missing piece can still change, so one that came back never becomes a gap.
  claim every method {
    @pieces.size >= (old @pieces).size
      and every number, was in old @pieces { was is :missing(_) or @pieces[number] == was }
  }

  // Nothing that came back late counts as ready.
  claim every number, status in @pieces {
    if status is :ready(_, at) { at <= @due_at(number) }
  }

  // A suspended quality returns only where every quality of its channel starts a piece.
  claim every number in 1..@pieces.size {
    if @pieces[number - 1] is :suspended(_) and @pieces[number] is not :suspended(_) {
      @boundaries.have(number * @timing.piece_length)
    }
  }

  // Each piece that starts in a pause reads as paused, so it's never a gap. No other piece does.
  claim every number, status in @pieces {
    (status is :suspended(:paused)) == is_in_any(@pauses, @starts_at(number))
  }

  claim if @pieces.last() is some(:suspended(_)) {
    @suspension is not none or @is_set_aside() or not @pauses.is_empty()
  }

  claim every method except [suspend, reset_tries] { waits_until_steady(old self, self) }
  claim every method except [reset_tries] { @stays_aside(old self) }

// A quality that was set aside still is, and has left out each piece since.
pub spec fn Sequence.stays_aside(self, before: Sequence) -> Bool {
  if not before.is_set_aside() { return true }
  @is_set_aside()
    and every number in before.pieces.size..@pieces.size { @pieces[number] is :suspended(_) }
}

// A suspension stays, and leaves out every new piece, until capacity has been steady.
spec fn waits_until_steady(before: Sequence, after: Sequence) -> Bool {
  suspension = before.suspension else return true
  steady_at = suspension.last_seen_at + before.steady
  (after.suspension == suspension or before.starts_at(after.pieces.size) >= steady_at)
    and every number in before.pieces.size..after.pieces.size {
      after.pieces[number] is :suspended(_) or before.starts_at(number) >= steady_at
    }
}

// `previous` is the piece before that one.
spec fn Sequence.may_offer(self, number: Int, previous: Status?) -> Bool {
  if @is_set_aside() or is_in_any(@pauses, @starts_at(number)) { return false }
  is_shared = @boundaries.have(number * @timing.piece_length)

  suspension = @suspension else return is_shared or previous is not some(:suspended(_))
  is_shared and @starts_at(number) >= suspension.last_seen_at + @steady
}

// The rules above use the plan's own figures for this quality.
pub spec fn Sequence.follows(self, plan: Plan, id: QualityId) -> Bool {
  quality = plan.qualities.get(id) else return false
  channel = plan.channels.get(quality.channel) else return false
  @timing.piece_length == quality.piece_length
    and @timing.first_start == channel.on_air.start
    and @timing.end == min(channel.on_air.end else plan.length, plan.length)
    and @steady == plan.steady
    and @pauses == quality.pauses
    and @timing.allowance == channel.deadline
    and every other in plan.qualities {
      if other.channel == quality.channel { @boundaries.go_by(other.piece_length) }
    }
}

pub spec fn Sequence.was_never_suspended(self) -> Bool {
  @suspension is none
    and not @is_set_aside()
    and every status in @pieces { status is not :suspended(_) }
}

// No piece that's still to be recorded will be offered if it starts before that time.
pub spec fn Sequence.is_held_until(self, until: Int) -> Bool {
  @starts_at(@pieces.size) >= until
    or (@suspension is some(suspension) and suspension.last_seen_at + @steady >= until)
}

// Each piece since `before` that starts before that time was left out, and the rest will be.
pub spec fn Sequence.has_held_back(self, before: Sequence, until: Int) -> Bool {
  @is_held_until(until) and every number in before.pieces.size..@pieces.size {
    @pieces[number] is :suspended(_) or @starts_at(number) >= until
  }
}

pub spec fn Sequence.continues(self, before: Sequence) -> Bool {
  @published_count >= before.published_count and every number in 0..before.published_count {
    @pieces.get(number) == before.pieces.get(number)
  }
}

pub fn Sequence.new(plan: Plan, id: QualityId) -> Sequence {
  require 0 <= id < plan.qualities.size
  claim result.follows(plan, id) and result.was_never_suspended()

  quality = plan.qualities[id]
  siblings = plan.qualities.filter(other => other.channel == quality.channel)
  Sequence {
    timing: Timing(plan, quality),
    steady: plan.steady,
    boundaries: Boundaries(siblings.map(sibling => sibling.piece_length)),
    pauses: quality.pauses,
  }
}

pub fn Sequence.published(self) -> [Status] { @pieces[..@published_count] }

// The published pieces that overlap the time from `start` up to, but not including, `end`.
pub fn Sequence.published_during(self, start: Time, end: Time) -> [Status] {
  first = max(@timing.number_at(start), 0)
  until = min(@timing.first_from(end), @published_count)
  if first < until { @pieces[first..until] } else { [] }
}

pub fn Sequence.is_complete(self) -> Bool {
  @published_count == @pieces.size and @timing.start(@published_count) >= @timing.end
}

// It has nothing to publish, and no more of its pieces start before that time, or at all.
pub spec fn Sequence.rests_until(self, until: Time?) -> Bool {
  next = @starts_at(@pieces.size)
  @published_count == @pieces.size
    and (next >= @timing.end or (until is some(time) and next >= time))
}

pub fn Sequence.is_active_before(self, until: Time?) -> Bool {
  claim result == not @rests_until(until)

  next = @timing.start(@pieces.size)
  @published_count < @pieces.size or next < min(until else @timing.end, @timing.end)
}

spec fn Sequence.starts_at(self, number: Int) -> Int {
  @timing.first_start + number * @timing.piece_length
}

pub spec fn Sequence.due_at(self, number: Int) -> Int { @starts_at(number + 1) + @timing.allowance }

// The piece has been recorded, isn't back, and isn't past its deadline.
pub spec fn Sequence.wants(self, number: Int, now: Time) -> Bool {
  @published_count <= number < @pieces.size
    and @pieces[number] is :missing(_)
    and now <= @due_at(number)
}

// Whether this piece would be accepted if it came back now.
pub fn Sequence.awaits(self, number: Int, now: Time) -> Bool {
  claim result == @wants(number, now)

  @published_count <= number < @pieces.size
    and @pieces[number] is :missing(_)
    and now <= @timing.deadline(number)
}

// A pause suspends the quality from the first piece that it leaves out.
pub fn Sequence.is_suspended(self) -> Bool {
  @suspension is not none or @pieces.last() is some(:suspended(_))
}

pub fn Sequence.is_set_aside(self) -> Bool { @tries.are_used_up() }

// Leaves out the pieces that are recorded from now on. Call it again for as long as the shortage
// lasts, since the time that capacity has been steady counts from the last call.
pub fn Sequence.suspend(edit self, shortage: Shortage, now: Time) {
  claim @suspension?.last_seen_at == now

  @suspension = Suspension { shortage, last_seen_at: now }
  if @is_between_tries() { @tries.end() }
}

// It isn't set aside. If it was, it waits `steady` from that time, and no wait is cut short.
pub spec fn Sequence.is_reset_from(self, before: Sequence, at: Time) -> Bool {
  not @is_set_aside()
    and @pieces == before.pieces
    and @has_settings_of(before)
    and if before.is_set_aside() {
      @suspension?.last_seen_at == max(before.suspension?.last_seen_at else at, at)
    } else {
      @suspension == before.suspension
    }
}

// Sets the count of empty tries back to zero, since a channel stopped counting at that time.
pub fn Sequence.reset_tries(edit self, at: Time) {
  claim @is_reset_from(old self, at)

  if @is_set_aside() {
    // One that was set aside just after it returned may not have been suspended again yet.
    last_seen_at = max(@suspension?.last_seen_at else at, at)
    @suspension = Suspension { shortage: @suspension?.shortage, last_seen_at }
    @was_aside_until = at
    if @is_between_tries() { @tries.end() }
  }

  @tries.reset()
}

pub spec fn Sequence.is_recorded_by(self, now: Time) -> Bool {
  @starts_at(@pieces.size) >= @timing.end or @starts_at(@pieces.size + 1) > now
}

// Adds each piece whose recording has ended.
pub fn Sequence.record(edit self, now: Time) {
  claim @is_recorded_by(now)

  claim every until: Int {
    if (old self).is_held_until(until) { @has_held_back(old self, until) }
  }

  claim if (old self).was_never_suspended() and @pauses.is_empty() { @was_never_suspended() }

  // No piece is left out without a suspension or a pause, or at a boundary where the quality may
  // return.
  claim every number in (old @pieces).size..@pieces.size {
    if (old self).may_offer(number, @pieces.get(number - 1)) { @pieces[number] is :missing(_) }
  }

  while @timing.start(@pieces.size) < @timing.end and @timing.recording_end(@pieces.size) <= now {
    invariant @suspension is none or @suspension == old @suspension

    if @omission_at(@timing.start(@pieces.size)) is some(omission) {
      @pieces.push(:suspended(omission))
    } else {
      @suspension = none
      @pieces.push(:missing([]))
    }
  }
}

// The rule for returning: a suspended quality is back at the first shared boundary that's `steady`
// after its last shortage, if it had one. Returns that time, looking from `start` on.
fn Sequence.return_from(self, start: Time, short_until: Time?) -> Time? {
  earliest = if short_until is some(at) { max(start, at + @steady) } else { start }
  @timing.first_start + try @boundaries.first_from(earliest - @timing.first_start)
}

// Returns why the piece that starts at this time is left out, if it is.
fn Sequence.omission_at(self, start: Time) -> Omission? {
  if @pauses.cover(start) { return :paused }
  if @is_set_aside() { return @cause(is_aside: true) }
  short_until = @suspension?.last_seen_at
  if not @is_suspended() or @return_from(start, short_until) == start { return none }

  // It's left out, and what's said depends on how far its wait has got.
  at = short_until else return :awaiting_boundary
  if start < at { return @cause(is_aside: start < @was_aside_until) }
  if start < at + @steady { :settling } else { :awaiting_boundary }
}

// Only a lack of capacity or speed is given as the reason in place of being set aside.
fn Sequence.cause(self, is_aside: Bool) -> Omission {
  shortage = @suspension?.shortage else return :set_aside
  if is_aside and shortage is :no_room(_) | :crowded_out(_) { return :set_aside }
  :short(shortage)
}

// When the recording would end of the next piece that's tried, if there's no further shortage but
// one that's last seen at `short_until`. It's none if no piece would be.
pub fn Sequence.next_try(self, short_until: Time? = none) -> Time? {
  var start = @timing.start(@pieces.size)
  if short_until is not none or @is_suspended() {
    start = try @return_from(start, short_until else @suspension?.last_seen_at)
  }

  while @pauses.covering(start) is some(pause) { start = try @return_from(try pause.end, none) }
  if start < @timing.end { start + @timing.piece_length } else { none }
}

// Returns false for a piece that's late, or that another worker has already delivered.
pub fn Sequence.deliver(edit self, number: Int, worker: WorkerId, now: Time) -> Bool {
  claim result
    == (old @published_count <= number < (old @pieces).size
      and (old @pieces)[number] is :missing(_)
      and now <= @due_at(number))
  claim if result { @pieces[number] == :ready(worker, now) }

  if not @awaits(number, now) { return false }
  @pieces[number] = :ready(worker, now)
  true
}

spec fn Sequence.has_settings_of(self, before: Sequence) -> Bool {
  @timing == before.timing
    and @steady == before.steady
    and identical(@boundaries, before.boundaries)
    and @pauses == before.pauses
}

// Nothing differs but the stories of missing pieces.
pub spec fn Sequence.is_retold(self, before: Sequence) -> Bool {
  @has_settings_of(before)
    and @suspension == before.suspension
    and @is_set_aside() == before.is_set_aside()
    and @published_count == before.published_count
    and @pieces.size == before.pieces.size
    and every number, status in @pieces {
      status == before.pieces[number]
        or (number >= @published_count
          and status is :missing(_)
          and before.pieces[number] is :missing(_))
    }
}

// Adds a step to the story of a piece that's still missing, and returns whether the step is news.
pub fn Sequence.note(edit self, number: Int, step: Step) -> Bool {
  require @published_count <= number < @pieces.size
  claim @is_retold(old self)

  :missing(steps) = edit @pieces[number] else panic("only a missing piece has a story")
  if steps.last() == step { return false }
  steps.push(step)
  true
}

pub spec fn Sequence.is_published_by(self, now: Time) -> Bool {
  every number in @published_count..@pieces.size { now <= @due_at(number) }
}

// Nothing differs but how much has been published, which may set the quality aside.
pub spec fn Sequence.is_published_from(self, before: Sequence) -> Bool {
  @pieces == before.pieces
    and @suspension == before.suspension
    and @has_settings_of(before)
    and @stays_aside(before)
}

// Publishes up to the first piece that's missing and still has time to come back. `troubled_at` is
// the latest time at which any worker was taken to be unwell, or was under maintenance or its
// notice.
pub fn Sequence.publish(edit self, now: Time, troubled_at: Time? = none) {
  // Nothing is held back past its deadline.
  claim @is_published_by(now)

  // Nothing is called a gap before its deadline.
  claim every number in old @published_count..@published_count {
    if @pieces[number] is :missing(_) { now > @due_at(number) }
  }

  // A try ends only in a suspension, so a basic quality is never set aside.
  claim if (old self).was_never_suspended() { @was_never_suspended() }

  while @published_count < @pieces.size and not @awaits(@published_count, now) {
    status = @pieces[@published_count]
    if status is not :suspended(_) {
      is_crowded_out = status is :missing(steps) and only_lacked_a_slot(steps)
      @tries.add(Outcome { start: @timing.start(@published_count), is_crowded_out, troubled_at })
    }

    @published_count += 1
    if @is_between_tries() { @tries.end() }
  }
}

// Whether the next piece to be published is left out, or will be once it's recorded.
fn Sequence.is_between_tries(self) -> Bool {
  next = @pieces.get(@published_count) else return @is_suspended()
  next is :suspended(_)
}
