// A worker's maintenance or a quality's pauses, kept so that a long schedule is quick to search.
import ./scenario { Period, Time }

// They may overlap, and are listed by their starts.
pub type Periods {
  pub readonly list: List<Period> = [],
  last_to_end: List<Period> = [],  // Of those up to each position in the list.
  bookmark: Int = 0,               // Where a search looks first.
}
  claim every later in 0..@list.size {
    every earlier in 0..later { @list[earlier].start <= @list[later].start }
  }

  claim @last_to_end.size == @list.size and are_last_to_end(@last_to_end, @list)

spec fn are_last_to_end(found: [Period], list: [Period]) -> Bool {
  found.size <= list.size and every at, last in found {
    any earlier in 0..=at { list[earlier] == last }
      and every earlier in 0..=at { not outlasts(list[earlier], last) }
  }
}

pub spec fn is_in_any(periods: Periods, time: Int) -> Bool {
  any period in periods.list {
    period.start <= time and if period.end is some(end) { time < end } else { true }
  }
}

pub fn Periods.new(list: [Period] = []) -> Periods {
  var periods = Periods {}
  for period in list { periods.add(period) }
  periods
}

pub fn Periods.add(edit self, period: Period) {
  claim every other: Period {
    @list.has(other) == (other == period or (old @list).has(other))
  }

  first = @count_started_by(period.start)
  @list.insert(first, period)
  @last_to_end.truncate(first)
  for at in first..@list.size {
    invariant @last_to_end.size == at and are_last_to_end(@last_to_end, @list)

    so_far = @last_to_end.last() else @list[at]
    @last_to_end.push(if outlasts(@list[at], so_far) { @list[at] } else { so_far })
  }
}

fn outlasts(period: Period, other: Period) -> Bool {
  other.end is some(end) and not period.is_over(end)
}

pub fn Periods.is_empty(self) -> Bool { @list.is_empty() }

// Whether any of them has some of the time from `start` up to, but not including, `end`.
pub fn Periods.overlap(self, start: Time, end: Time) -> Bool {
  claim result == any period in @list { period.overlaps(start, end) }

  @last_to_end.get(@count_started_by(end - 1) - 1) is some(last) and last.overlaps(start, end)
}

pub fn Periods.cover(self, time: Time) -> Bool {
  claim result == is_in_any(self, time)

  @overlap(time, time + 1)
}

// Of those that cover the time, the one that ends last.
pub fn Periods.covering(self, time: Time) -> Period? {
  last = try @last_to_end.get(@count_started_by(time) - 1)
  if last.covers(time) { last } else { none }
}

// The first start after that time, if there is one.
pub fn Periods.next_start(self, after: Time) -> Time? {
  claim every period in @list {
    if period.start > after { result is some(start) and start <= period.start }
  }

  claim if result is some(start) {
    start > after and any period in @list { period.start == start }
  }

  @list.get(@count_started_by(after))?.start
}

// Makes questions about times near this one quicker, and changes no answer.
pub fn Periods.move_bookmark(edit self, time: Time) { @bookmark = @count_started_by(time) }

fn Periods.count_started_by(self, time: Time) -> Int {
  claim 0 <= result <= @list.size
  claim every at, period in @list { (period.start <= time) == (at < result) }

  is_bookmarked = 0 <= @bookmark <= @list.size
    and (@bookmark == 0 or @list[@bookmark - 1].start <= time)
    and (@bookmark == @list.size or time < @list[@bookmark].start)
  if is_bookmarked { return @bookmark }
  @list.partition_point(period => period.start <= time)
}
