import ./sample_slots { grants_for, request, slot }
import ./scenario { Span }
import ./slots { Need }

test "requests are served in order, and each gets one slot" {
  (first, second) = (request(:basic, 1), request(:basic, 2))
  expect grants_for([slot(0, :free)], [first, second]) == [first]
  expect grants_for([slot(0, :free), slot(1, :free), slot(2, :free)], [first, second])
    == [first, second, none]
}

test "a basic piece gets the last slot even if an optional one asks first" {
  expect grants_for([slot(0, :free)], [request(:optional), request(:basic)]) == [request(:basic)]
}

test "a piece that would take a sure copy or a duplicate gets the better that there is" {
  (speed, granted) = each((100, Need.sure_copy_or_duplicate), (35, :duplicate))
  slots = [slot(0, :free, speed), slot(1, :free, speed)]
  expect grants_for(slots, line_up([request(:sure_copy_or_duplicate)], slots))
    == [request(granted), none]
}

// Each takes 1050ms on average, with the time that it takes to notice the messages.
fn ranked(priority: Int, time_left: Int) -> Request {
  Request { ..request(:basic, priority, time_left), priority }
}

test "a piece gives way just when it would make a more important one late, which could be in time" {
  (time_left, winner) = each((2100, 2), (2099, 1), (1000, 1), (999, 2))
  expect grants_for([slot(0, :free)], [ranked(2, 1500), ranked(1, time_left)])[0]?.priority
    == winner
}

test "a piece needn't give way to one that a busy slot will be free for" {
  (free_in, winner) = each((950, 2), (951, 1))
  slots = [slot(0, :free), Slot { ..slot(1, :basic), free_in }]
  expect grants_for(slots, [ranked(2, 1500), ranked(1, 2000)]).map(grant => grant?.priority)
    == [winner, none]
}

test "a busy slot isn't counted on if its worker's maintenance would come too soon" {
  (stops_in, winner) = each((1800, 2), (1799, 1))
  slots = [slot(0, :free), Slot { ..slot(1, :basic), free_in: 500, stops_in }]
  expect grants_for(slots, [ranked(2, 1500), ranked(1, 2000)])[0]?.priority == winner
}

test "a piece gives up the only slot that's fast enough for a more important one" {
  slots = [slot(0, :free), slot(1, :free, speed: 200)]
  costly = Request { ..ranked(1, 1500), cost: Span.exactly(2400) }
  expect grants_for(slots, [ranked(2, 1400), costly]).map(grant => grant?.priority) == [2, 1]
}

test "once the least important have given way, the rest keep their order" {
  line = [ranked(3, 1100), ranked(2, 1200), ranked(1, 2500)]
  expect grants_for([slot(0, :free)], line)[0]?.priority == 2
}
