import ./line { assign }
import ./sample_slots { grants_for, request, slot }
import ./scenario { Speed }

// The position of the slot that a lone request gets.
fn choice(slots: [Slot], lone: Request) -> Int? {
  grants_for(slots, [lone]).find_where(grant => grant is not none)
}

test "a basic piece wastes as little work as it can" {
  expect choice([slot(0, :optional, speed: 200), slot(1, :free)], request(:basic)) == 1
  expect choice([slot(0, :optional), slot(1, :late)], request(:basic)) == 1
  busy = [slot(0, :optional, busy_for: 900), slot(1, :optional, busy_for: 100)]
  expect choice(busy, request(:basic)) == 1
}

test "the least important channel's work is thrown out first, however far along it is" {
  news = Slot { ..slot(0, :optional, busy_for: 100), priority: 1 }
  kids = Slot { ..slot(1, :optional, busy_for: 900), priority: 2 }
  need = each(Need.basic, :duplicate)
  expect choice([news, kids], request(need)) == 1
  expect choice([kids, news], request(need)) == 0
}

test "each kind of piece takes only the slots that do something less pressing" {
  (need, allowed): (Need, List<Use>) = each(
    (:basic, [:free, :late, :optional, :duplicate]),
    (:duplicate, [:free, :late, :optional]),
    (:optional, [:free]),
  )
  expect Use.all.filter(use => choice([slot(0, use)], request(need)) == 0) == allowed
}

test "an optional piece takes the fastest free slot of a worker that has been well" {
  shaky = Slot { ..slot(2, :free, speed: 300), is_shaky: true }
  expect choice([slot(0, :free), slot(1, :free, speed: 200), shaky], request(:optional)) == 1
}

test "a basic piece interrupts optional work before it gambles on a slow slot" {
  expect choice([slot(0, :free, speed: 30), slot(1, :optional)], request(:basic)) == 1
}

test "only a basic piece is sent on a slim chance, and none on no chance" {
  expect choice([slot(0, :free)], request(:basic, time_left: 800)) == 0
  expect choice([slot(0, :free)], request(:basic, time_left: 799)) is none
  expect choice([slot(0, :free)], request(:optional, time_left: 800)) is none
}

test "a piece that's in doubt takes what a waiting one could, but only if it's sure to be in time" {
  (time_left, allowed): (Int, List<Use>) =
    each((1300, [:free, :late, :optional, :duplicate]), (1299, []))
  expect Use.all.filter(
    use => choice([slot(0, use)], request(:sure_copy, time_left: time_left)) == 0
  ) == allowed
}

test "a piece doesn't go to a worker that already has it" {
  held = Request { ..request(:basic), holders: [0] }
  expect choice([slot(0, :free, speed: 200), slot(1, :free)], held) == 1
}

test "a basic piece takes the slowest worker that leaves time for a second try, or else the fastest" {
  // The round trips take up to 1300ms, 900ms and 700ms.
  slots = [slot(0, :free), slot(1, :free, speed: 150), slot(2, :free, speed: 200)]
  (time_left, chosen) = each((2650, 0), (2649, 1), (1850, 1), (1849, 2), (1000, 2))
  expect choice(slots, request(:basic, time_left: time_left)) == chosen
}

test "a basic piece would sooner interrupt optional work than go to a worker that was unwell" {
  slots = [Slot { ..slot(0, :free), is_shaky: true }, slot(1, :optional, speed: 200)]
  expect choice(slots, request(:basic)) == 1
}

test "a duplicate or an optional piece goes to the worker with most room, if it's sure to be in time" {
  (speed, chosen) = each((100, 1), (40, 0))
  slots = [
    Slot { ..slot(0, :free, speed: 200), room: 1 },
    Slot { ..slot(1, :free, speed), room: 2 },
  ]
  expect choice(slots, request(each(Need.duplicate, :optional))) == chosen
}

test "a basic piece spares other work only if it leaves the fastest free slots in reserve" {
  slots = [
    slot(0, each(Use.optional, :duplicate), speed: 130),
    slot(1, :free, speed: 120),
    slot(2, :free),
    slot(3, :free, speed: 110),
    slot(4, :free, speed: 80),
    Slot { ..slot(5, :free), is_shaky: true },
  ]
  (reserve, chosen): (Size, Int) = each((1, 3), (2, 2), (3, 0))
  tight = request(:basic, time_left: 1400)
  expect assign(slots, [tight], reserve).find(tight) == chosen
}

table Tempo | speed: Speed {
  slow      | 60
  usual     | 100
  fast      | 150
}

type TimeLeft = Int where 0 <= it <= 40  // In tenths of a second.

test "with no surplus, other work doesn't change which kind of worker a basic piece gets" (
  fleet: List<(Tempo, Bool, Use)>,
  waiting: List<TimeLeft>,
) {
  slots = List.filled_by(fleet.size, worker => {
    (tempo, is_shaky, use) = fleet[worker]
    Slot { ..slot(worker, use, speed: tempo.speed), is_shaky }
  })

  cleared = slots.map(busy => Slot { ..busy, use: if busy.use == :basic { :basic } else { :free } })
  requests = List.filled_by(waiting.size, number => request(:basic, number, 100 * waiting[number]))
  expect kinds_granted(slots, requests) == kinds_granted(cleared, requests)
}

fn kinds_granted(slots: [Slot], requests: [Request]) -> List<(Speed, Bool)?> {
  grants = grants_for(slots, requests)
  requests.map(asked => grants.find(asked).map(at => (slots[at].pace.speed, slots[at].is_shaky)))
}

// The round trip takes from 800ms to 1300ms.
test "a piece that's due after maintenance starts is sent only if it's sure to be back by then" {
  (stops_in, time_left, is_sent) =
    each((1300, 3000, true), (1299, 3000, false), (1200, 1200, true), (1200, 1201, false))
  asked = request(each(Need.basic, :duplicate, :optional), time_left: time_left)
  expect (choice([Slot { ..slot(0, :free), stops_in }], asked) == 0) == is_sent
}
