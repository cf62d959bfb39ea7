// Checks on random broadcasts that qualities are left out just when, and why, NOTES.md says.
import ./broadcasts {
  crowded_scenario, crowded_then_relieved, due_at, is_paused_at, is_shared_boundary,
  paused_scenario, piece_count, random_scenario, scheduled_scenario, starts_at, tight_scenario,
  turn_length, with_brief_pauses,
}
import ./messages { PieceId }
import ./reasons { Omission, Shortage, Trouble }
import ./scenario { ChannelId, Fault, Period, Plan, QualityId, Scenario, Time, WorkerId }
import ./sequence { Sequence }
import ./set_aside { Try, tries_of }
import ./simulation
import ./witness { Belief, Testimony, Turn, watch }

// In thousandths of one of that worker's slots, with the round trip and a tenth to spare.
fn load(
  plan: Plan,
  id: QualityId,
  worker: Belief = Belief { health: :well, speed: 100, lag: 0 },
) -> Int {
  quality = plan.qualities[id]
  trip = worker.round_trip(plan, quality.cost)
  ((trip.low + trip.high) / 2 * 1100).ceil_div(quality.piece_length)
}

fn is_in_reach(plan: Plan, id: QualityId, worker: Belief) -> Bool {
  quality = plan.qualities[id]
  trip = worker.round_trip(plan, quality.cost)
  waits =
    List.filled_by(turn_length, number => (-starts_at(plan, id, number)).floor_mod(turn_length))
  wait = if quality.is_basic { 0 } else { waits.max() else panic("a turn has a length") }
  worker.is_capacity()
    and wait + (trip.low + trip.high) / 2 <= plan.channels[quality.channel].deadline
}

// Fills one worker after another with the qualities, and returns whether all of the last got in.
fn has_room_for_last(plan: Plan, ids: [QualityId], workers: [Belief]) -> Bool {
  var unplaced = ids.map(id => load(plan, id))
  for worker in List.filled_by(workers.size, at => at).sorted_by(at => workers[at].speed) {
    var room = 1000 * plan.workers[worker].slots
    for at, id in ids {
      if not is_in_reach(plan, id, workers[worker]) { continue }
      (usual, here) = (load(plan, id), load(plan, id, workers[worker]))
      placed = min(unplaced[at], room * usual / here)
      room = if placed < unplaced[at] { 0 } else { room - (placed * here).ceil_div(usual) }
      unplaced[at] -= placed
    }
  }

  unplaced.last() == 0
}

// The last deadline of a channel that ends before the broadcast does.
fn stops_at(plan: Plan, channel: ChannelId) -> Time? {
  if (try plan.channels[channel].on_air.end) >= plan.length { return none }
  own = List
    .filled_by(plan.qualities.size, id => id)
    .filter(id => plan.qualities[id].channel == channel)
  own.map(id => due_at(plan, PieceId { quality: id, number: piece_count(plan, id) - 1 })).max()
}

fn counting(plan: Plan, now: Time) -> List<ChannelId> {
  List.filled_by(plan.channels.size, id => id).filter(id => {
    is_near = plan.channels.any(other => now + other.deadline >= plan.channels[id].on_air.start)
    is_near and now <= (stops_at(plan, id) else now)
  })
}

// When a channel stopped counting, if this turn is the first since.
fn new_stop(plan: Plan, now: Time) -> Time? {
  stops = List.filled_by(plan.channels.size, id => id).filter_map(id => stops_at(plan, id))
  stops.filter(at => now - turn_length <= at < now).max()
}

fn ranked(plan: Plan) -> List<QualityId> {
  ids = List.filled_by(plan.qualities.size, id => id)
  ids.sorted_by(id => {
    quality = plan.qualities[id]
    ladder = ids.filter(other => other <= id and plan.qualities[other].channel == quality.channel)
    cost = ladder
        .filter(other => plan.qualities[other].is_basic == quality.is_basic)
        .map(other => load(plan, other))
        .max()
      else panic("the ladder has this quality")
    (not quality.is_basic, plan.channels[quality.channel].priority, cost)
  })
}

// What's short for the model's quality, if the workers are like that.
fn Model.shortage(self, plan: Plan, workers: [Belief]) -> Shortage? {
  if not @counts { return none }
  var capacity = 0, troubles = List<Trouble>()
  for worker, belief in workers {
    health = belief.outlook()
    if health != :well { troubles.push(Trouble { worker, health }) }
    if not belief.is_capacity() { continue }
    capacity += 10 * plan.workers[worker].slots * belief.speed
  }

  if capacity < @needed { return :capacity(@needed, capacity, troubles) }
  if not workers.any(belief => is_in_reach(plan, @id, belief)) { return :too_slow }
  if @can_run and has_room_for_last(plan, @above + [@id], workers) {
    none
  } else {
    :no_room(troubles)
  }
}

data Ban { victim: QualityId, until: Time, length: Int }

// It fits only because of a pause, until that turn. If it's passing, it keeps no other out.
data Stay { until: Time, was_tried: Bool = false, is_passing: Bool = false }

// One quality of a slow model of the suspensions.
data Model {
  id: QualityId,
  counts: Bool,
  is_paused: Bool,
  above: List<QualityId>,  // Those of higher rank that can run, and aren't paused or passing.
  needed: Int,
  can_run: Bool = true,
  stay: Stay? = none,
  ban: Ban? = none,
  latest: (Time, Shortage)? = none,  // The latest shortage, while it's suspended.
  omissions: List<Omission?> = [],   // For each piece so far.
  tries: List<Try> = [],             // Those that are still to be counted.
  empty_tries: Int = 0,
  released_at: Time = 0,
  past_needs: List<(Time, Int)> = [],  // For each turn at which it counted.
}

fn models_by_rank(
  plan: Plan,
  channels: [ChannelId],
  set_aside: [QualityId] = [],
  paused: [QualityId] = [],
  passing: [QualityId] = [],
) -> List<Model> {
  well = plan.workers.map(machine => Belief { health: :well, speed: machine.speed, lag: 0 })
  var above = List<QualityId>(), models = List<Model>()
  for id in ranked(plan) {
    counts = channels.has(plan.qualities[id].channel)
    needed = (above + [id]).sum(other => load(plan, other))
    var model = Model { id, counts, is_paused: paused.has(id), above, needed }
    model.can_run = if plan.qualities[id].is_basic {
      well.any(belief => is_in_reach(plan, id, belief))
    } else {
      model.shortage(plan, well) is none and not set_aside.has(id)
    }

    if counts and model.can_run and not model.is_paused and not passing.has(id) { above.push(id) }
    models.push(model)
  }

  models.filter(model => not plan.qualities[model.id].is_basic)
}

fn Model.give_up(edit self, victim: QualityId, steady: Int, now: Time) {
  var length = 0
  if @ban is some(ban) and now - ban.until <= 8 * steady {
    length = min(2 * (ban.length + steady), 9 * steady) - steady
  }

  @ban = Ban { victim, until: now + length, length }
}

fn Model.is_set_aside(self) -> Bool { @empty_tries == 3 }

fn Model.is_on_air(self) -> Bool { @latest is none and @omissions.last() is not some(some(_)) }

// Counts each try that's over, and had been published before that time.
fn Model.count_tries(edit self, before: Time) {
  while @tries.first() is some(Try { last, is_empty }) and last.at < before {
    if @latest is none and @omissions.size == last.piece.number + 1 { return }
    if not @is_set_aside() {
      @empty_tries = if is_empty { @empty_tries + 1 } else { 0 }
    }

    _ = @tries.remove(0)
  }
}

fn Model.see_channel_stop(edit self, at: Time) {
  if @is_set_aside() {
    @released_at = at
    if edit @ban is some(ban) and ban.until > at { ban.until = at }
    @latest = (at, @latest.map(((_, why)) => why) else :no_room([]))
  }

  @empty_tries = 0
}

fn Model.record(edit self, plan: Plan, now: Time) {
  Model { id, .. } = self
  number = @omissions.size
  if number == piece_count(plan, id) or starts_at(plan, id, number + 1) > now { return }

  start = starts_at(plan, id, number)
  is_aside = @is_set_aside() or start < @released_at
  omission: Omission? = match @latest {
    _ if is_paused_at(plan, id, start) => :paused
    none if @is_on_air() => none
    some((_, :no_room(_) | :crowded_out(_))) if is_aside => :set_aside
    some((at, why)) if at > start => :short(why)
    some((at, _)) if at + plan.steady > start => :settling
    _ if not is_shared_boundary(plan, id, number) => :awaiting_boundary
    _ => none
  }

  if omission is none { @latest = none }
  if omission is none and edit @stay is some(stay) { stay.was_tried = true }
  @omissions.push(omission)
}

// Long after any pause has ended, unless it never does.
const end_of_time = 200_000

// Plays the turns ahead with nothing short, to see whether a piece would be tried during its stay.
fn Model.is_passing(self, plan: Plan, channels: [ChannelId], now: Time) -> Bool {
  stay = @stay else return false
  if stay.was_tried { return false }
  var ahead = Model {
    id: @id,
    counts: true,
    is_paused: false,
    above: [],
    needed: 0,
    latest: @latest,
    omissions: @omissions,
    stay,
  }

  for turn in now..min(stay.until, plan.length + 5000) by turn_length {
    if @ban is some(ban)
        and turn <= ban.until
        and channels.has(plan.qualities[ban.victim].channel) {
      ahead.latest = (turn, :crowded_out(ban.victim))
    }

    ahead.record(plan, turn)
    if ahead.stay?.was_tried == true { return false }
  }

  true
}

fn passing_at(models: [Model], turn: Time) -> List<QualityId> {
  models
    .filter(model => model.stay is some(stay) and stay.is_passing and turn < stay.until)
    .map(model => model.id)
}

// Shares the workers out anew for the end of each pause in force, to see who'd no longer fit.
fn find_stays(
  plan: Plan,
  edit models: List<Model>,
  channels: [ChannelId],
  set_aside: [QualityId],
  paused: [QualityId],
  now: Time,
) {
  ends = paused.map(id => {
    var turn = now
    while turn < end_of_time and is_paused_at(plan, id, turn) { turn += turn_length }
    (turn, id)
  })

  turns = [now] + ends.map(end => end.0).sorted()
  for rank in 0..models.size {
    until = turns.first_where(turn => {
      still_paused = ends.filter(end => end.0 > turn).map(end => end.1)
      passing = passing_at(models[..rank], turn)
      not models_by_rank(plan, channels, set_aside, still_paused, passing)[rank].can_run
    })

    edit model = models[rank]
    if until is some(turn) and turn > now {
      model.stay = Stay { until: turn, was_tried: model.stay?.was_tried else false }
    } else {
      model.stay = none
    }

    is_passing = model.is_passing(plan, channels, now)
    if edit model.stay is some(stay) { stay.is_passing = is_passing }
  }
}

// The last quality on air that missed a piece in this turn only for want of a slot.
fn crowded_out(plan: Plan, turn: Turn, models: [Model]) -> QualityId? {
  gap = turn.events.last_where(event => {
    :published(:missing(steps)) = event.change else return false
    model = models.first_where(other => other.id == event.piece.quality) else return false
    model.is_on_air()
      and not is_paused_at(plan, model.id, turn.now + turn_length)
      and not model.is_set_aside()
      and counting(plan, turn.now + turn_length).has(plan.qualities[model.id].channel)
      and steps.any(step => step is :no_slot | :displaced(_))
      and steps.all(step => step is :no_slot | :displaced(_) | :sent(_) | :no_time)
  })

  gap?.piece.quality
}

fn modeled(plan: Plan, turns: [Turn]) -> List<Model> {
  var models = models_by_rank(plan, []), victim: QualityId? = none
  for edit model in models { model.tries = tries_of(plan, model.id, turns) }
  var basis = (List<ChannelId>(), List<QualityId>(), List<QualityId>())
  for turn in turns {
    if new_stop(plan, turn.now) is some(at) {
      for edit model in models { model.see_channel_stop(at) }
    }

    channels = counting(plan, turn.now)
    set_aside = models.filter(model => model.is_set_aside()).map(model => model.id)
    paused = models.map(model => model.id).filter(id => is_paused_at(plan, id, turn.now))
    has_run_out = models.any(
      model => model.stay is some(stay)
        and not stay.is_passing
        and model.is_passing(plan, channels, turn.now)
    )
    if basis != (channels, set_aside, paused) or has_run_out {
      basis = (channels, set_aside, paused)
      find_stays(plan, edit models, channels, set_aside, paused, turn.now)
      shares = models_by_rank(plan, channels, set_aside, paused, passing_at(models, turn.now))
      for rank, Model { counts, is_paused, above, needed, can_run, .. } in shares {
        models[rank] = Model { ..models[rank], counts, is_paused, above, needed, can_run }
      }
    }

    lowest_on_air = models.find_last_where(
      model => model.counts and model.is_on_air() and not model.is_paused
    ) else 0
    for rank, edit model in models {
      if not model.counts { continue }
      model.past_needs.push((turn.now, model.needed))
      var why = model.shortage(plan, turn.workers)
      if why is none and model.ban is some(ban) and turn.now <= ban.until {
        if channels.has(plan.qualities[ban.victim].channel) { why = :crowded_out(ban.victim) }
      }

      if victim is some(id)
          and (rank == lowest_on_air or (rank > lowest_on_air and not model.is_on_air())) {
        if why is none { why = :crowded_out(id) }
        if rank == lowest_on_air { model.give_up(id, plan.steady, turn.now) }
      }

      if why is some(reason) { model.latest = (turn.now, reason) }
      model.count_tries(turn.now)
      model.record(plan, turn.now)
      model.count_tries(turn.now + 1)
    }

    victim = crowded_out(plan, turn, models)
  }

  models
}

fn omissions(sequence: Sequence) -> List<Omission?> {
  sequence.published().map(status => if status is :suspended(omission) { omission } else { none })
}

// Returns the reasons for each optional quality's pieces.
fn check_against_model(scenario: Scenario) -> List<List<Omission?>> {
  testimony = watch(scenario)
  modeled(scenario.plan, testimony.turns).map(model => {
    expect omissions(testimony.sequences[model.id]) == model.omissions
    model.omissions
  })
}

test "each piece is left out just when a slow model leaves it out, and for the same reason" (
  seed: Int,
) {
  _ = check_against_model(each(random_scenario(seed), crowded_scenario(seed)))
}

test "the slow model agrees whatever the schedule" (seed: Int) {
  _ = check_against_model(each(scheduled_scenario(seed), crowded_then_relieved(seed)))
}

test "the slow model agrees whatever is paused" (seed: Int) {
  _ = check_against_model(paused_scenario(seed))
}

// In the second case, the deadlines are near enough for crowding, and there's a fault.
test "the slow model agrees on which qualities a pause lets keep others out" (seed: Int) {
  var scenario = with_brief_pauses(tight_scenario(seed))
  if each(false, true) {
    for edit channel in scenario.plan.channels { channel.deadline = 3500 }
    start = seed.floor_mod(40) * 1000
    scenario.faults.push(Fault {
      worker: 0,
      kind: :slow(80),
      period: Period { start, end: start + 2000 },
    })
  }

  _ = check_against_model(scenario)
}

test "qualities that were set aside often do get another try" {
  qualities = List.filled_by(20, seed => check_against_model(crowded_then_relieved(seed))).join([])
  returned = qualities.count(reasons => {
    reasons.find(:set_aside) is some(number) and reasons[number..].has(none)
  })

  expect returned >= 5
}

// The most that a worker can still be taken to do at this time, going by its real faults. A report
// stops counting once it's about two seconds and two delays old.
fn most_capacity(scenario: Scenario, worker: WorkerId, now: Time) -> Int {
  machine = scenario.plan.workers[worker]
  if machine.maintenance.list.any(period => period.start <= now <= (period.end else now)) {
    return 0
  }

  since = now - 2 * (1000 + scenario.plan.delay.high + turn_length)
  var speed: Int = machine.speed
  for fault in scenario.faults {
    if fault.worker != worker or fault.period.start > since or (fault.period.end else now) < now {
      continue
    }

    if fault.kind is :crash | :cut { speed = 0 }
    if fault.kind is :slow(slowed) { speed = min(speed, slowed) }
  }

  10 * machine.slots * speed
}

test "no quality is offered during a real shortage, or within `steady` after one" (seed: Int) {
  scenario = each(random_scenario(seed), scheduled_scenario(seed), paused_scenario(seed))
  plan = scenario.plan
  Testimony { turns, sequences } = watch(scenario)
  for Model { id, past_needs, .. } in modeled(plan, turns) {
    for (now, needed) in past_needs {
      capacities = List.filled_by(plan.workers.size, worker => most_capacity(scenario, worker, now))
      if capacities.sum() >= needed { continue }
      for number, status in sequences[id].published() {
        if now <= starts_at(plan, id, number + 1)
            and starts_at(plan, id, number) < now + plan.steady {
          expect status is :suspended(_)
        }
      }
    }
  }
}

test "a shortage blames a worker only for a fault or maintenance that it really had" (seed: Int) {
  scenario = Scenario { ..each(random_scenario(seed), scheduled_scenario(seed)), loss: 0 }
  for sequence in simulation.run(scenario, _ => {}) {
    for number, status in sequence.published() {
      :suspended(:short(:capacity(_, _, troubles) | :no_room(troubles))) = status else continue
      for Trouble { worker, health } in troubles {
        if health == :under_maintenance {
          expect not scenario.plan.workers[worker].maintenance.is_empty()
          continue
        }

        expect scenario.faults.any(fault => {
          fits = match health {
            :well | :under_maintenance => false
            :slowed(speed) => fault.kind == :slow(speed)
            :lagging => fault.kind is :lag(_)
            :silent => fault.kind is :crash | :cut | :lag(_)
          }

          fits
            and fault.worker == worker
            and fault.period.start <= sequence.timing.start(number + 1) + turn_length
        })
      }
    }
  }
}
