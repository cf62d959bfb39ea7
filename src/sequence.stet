// The pieces of one quality of one channel, and how many of them have been published.
import ./reasons { Step }
import ./scenario { Length, Time, WorkerId }

pub type Status =
  | ready(worker: WorkerId, at: Time)
  | missing(List<Step>)  // Once it's published, a missing piece is a gap.

// Piece n is recorded from n piece lengths into the broadcast.
pub type Sequence {
  piece_length: Length,
  allowance: Length,  // The time from the end of a piece to its deadline.
  broadcast_length: Length,
  pub readonly pieces: List<Status> = [],
  pub readonly published_count: Size = 0,
}
  claim @published_count <= @pieces.size

  // What has been published stays, in the same order.
  claim every method {
    @published_count >= old @published_count
      and every number in 0..old @published_count { @pieces[number] == (old @pieces)[number] }
  }

  // Only a missing piece can still change, so one that came back never becomes a gap.
  claim every method {
    @pieces.size >= (old @pieces).size
      and every number, was in old @pieces { was is :missing(_) or @pieces[number] == was }
  }

  // Nothing that came back late counts as ready.
  claim every number, status in @pieces {
    if status is :ready(_, at) { at <= (number + 1) * @piece_length + @allowance }
  }

pub fn Sequence.new(piece_length: Length, allowance: Length, broadcast_length: Length) -> Sequence {
  Sequence { piece_length, allowance, broadcast_length }
}

pub fn Sequence.start(self, number: Int) -> Time { number * @piece_length }

pub fn Sequence.deadline(self, number: Int) -> Time {
  claim result == (number + 1) * @piece_length + @allowance

  @start(number + 1) + @allowance
}

pub fn Sequence.published(self) -> [Status] { @pieces[..@published_count] }

pub fn Sequence.is_complete(self) -> Bool { @start(@published_count) >= @broadcast_length }

// Whether this piece would be accepted if it came back now.
pub fn Sequence.awaits(self, number: Int, now: Time) -> Bool {
  @published_count <= number < @pieces.size
    and @pieces[number] is :missing(_)
    and now <= @deadline(number)
}

// Adds each piece whose recording has ended.
pub fn Sequence.record(edit self, now: Time) {
  claim @pieces.size * @piece_length >= @broadcast_length
    or (@pieces.size + 1) * @piece_length > now

  while @start(@pieces.size) < @broadcast_length and @start(@pieces.size + 1) <= now {
    @pieces.push(:missing([]))
  }
}

// Returns false for a piece that's late, or that another worker has already delivered.
pub fn Sequence.deliver(edit self, number: Int, worker: WorkerId, now: Time) -> Bool {
  claim result
    == (old @published_count <= number < (old @pieces).size
      and (old @pieces)[number] is :missing(_)
      and now <= (number + 1) * @piece_length + @allowance)
  claim if result { @pieces[number] == :ready(worker, now) }

  if not @awaits(number, now) { return false }
  @pieces[number] = :ready(worker, now)
  true
}

// Adds a step to the story of a piece that's still missing, and returns whether the step is news.
pub fn Sequence.note(edit self, number: Int, step: Step) -> Bool {
  require @published_count <= number < @pieces.size

  :missing(steps) = edit @pieces[number] else panic("only a missing piece has a story")
  if steps.last() == step { return false }
  steps.push(step)
  true
}

// Publishes up to the first piece that's missing and still has time to come back.
pub fn Sequence.publish(edit self, now: Time) {
  // Nothing is held back past its deadline.
  claim every number in @published_count..@pieces.size {
    now <= (number + 1) * @piece_length + @allowance
  }

  // Nothing is called a gap before its deadline.
  claim every number in old @published_count..@published_count {
    if @pieces[number] is :missing(_) { now > (number + 1) * @piece_length + @allowance }
  }

  while @published_count < @pieces.size and not @awaits(@published_count, now) {
    @published_count += 1
  }
}
