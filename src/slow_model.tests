// A slow model of when, and why, optional qualities are left out. It follows README.md and NOTES.md
// from what the witness saw, and shares no logic with the dispatcher.
import ./broadcasts {
  due_at, is_paused_at, is_shared_boundary, piece_count, starts_at, turn_length,
}
import ./messages { PieceId }
import ./reasons { Omission, Shortage, Trouble }
import ./scenario { ChannelId, Plan, QualityId, Time }
import ./set_aside { Try, tries_of }
import ./witness { Belief, Turn }

// In thousandths of one of that worker's slots, with the round trip and a tenth to spare.
fn load(
  plan: Plan,
  id: QualityId,
  worker: Belief = Belief { health: :well, speed: 100, lag: 0 },
) -> Int {
  quality = plan.qualities[id]
  trip = worker.round_trip(plan, quality.cost)
  ((trip.low + trip.high) / 2 * 1100).ceil_div(quality.piece_length)
}

fn is_in_reach(plan: Plan, id: QualityId, worker: Belief) -> Bool {
  quality = plan.qualities[id]
  trip = worker.round_trip(plan, quality.cost)
  waits =
    List.filled_by(turn_length, number => (-starts_at(plan, id, number)).floor_mod(turn_length))
  wait = if quality.is_basic { 0 } else { waits.max() else panic("a turn has a length") }
  worker.is_capacity()
    and wait + (trip.low + trip.high) / 2 <= plan.channels[quality.channel].deadline
}

// Fills one worker after another with the qualities, and returns whether all of the last got in.
fn has_room_for_last(plan: Plan, ids: [QualityId], workers: [Belief]) -> Bool {
  var unplaced = ids.map(id => load(plan, id))
  for worker in List.filled_by(workers.size, at => at).sorted_by(at => workers[at].speed) {
    var room = 1000 * plan.workers[worker].slots
    for at, id in ids {
      if not is_in_reach(plan, id, workers[worker]) { continue }
      (usual, here) = (load(plan, id), load(plan, id, workers[worker]))
      placed = min(unplaced[at], room * usual / here)
      room = if placed < unplaced[at] { 0 } else { room - (placed * here).ceil_div(usual) }
      unplaced[at] -= placed
    }
  }

  unplaced.last() == 0
}

// The last deadline of a channel that ends before the broadcast does.
fn stops_at(plan: Plan, channel: ChannelId) -> Time? {
  if (try plan.channels[channel].on_air.end) >= plan.length { return none }
  own = List
    .filled_by(plan.qualities.size, id => id)
    .filter(id => plan.qualities[id].channel == channel)
  own.map(id => due_at(plan, PieceId { quality: id, number: piece_count(plan, id) - 1 })).max()
}

fn counting(plan: Plan, now: Time) -> List<ChannelId> {
  List.filled_by(plan.channels.size, id => id).filter(id => {
    is_near = plan.channels.any(other => now + other.deadline >= plan.channels[id].on_air.start)
    is_near and now <= (stops_at(plan, id) else now)
  })
}

// When a channel stopped counting, if this turn is the first since.
fn new_stop(plan: Plan, now: Time) -> Time? {
  stops = List.filled_by(plan.channels.size, id => id).filter_map(id => stops_at(plan, id))
  stops.filter(at => now - turn_length <= at < now).max()
}

fn ranked(plan: Plan) -> List<QualityId> {
  ids = List.filled_by(plan.qualities.size, id => id)
  ids.sorted_by(id => {
    quality = plan.qualities[id]
    ladder = ids.filter(other => other <= id and plan.qualities[other].channel == quality.channel)
    cost = ladder
        .filter(other => plan.qualities[other].is_basic == quality.is_basic)
        .map(other => load(plan, other))
        .max()
      else panic("the ladder has this quality")
    (not quality.is_basic, plan.channels[quality.channel].priority, cost)
  })
}

// What's short for the model's quality, if the workers are like that.
fn Model.shortage(self, plan: Plan, workers: [Belief]) -> Shortage? {
  if not @counts { return none }
  var capacity = 0, troubles = List<Trouble>()
  for worker, belief in workers {
    health = belief.outlook()
    if health != :well { troubles.push(Trouble { worker, health }) }
    if not belief.is_capacity() { continue }
    capacity += 10 * plan.workers[worker].slots * belief.speed
  }

  if capacity < @needed { return :capacity(@needed, capacity, troubles) }
  if not workers.any(belief => is_in_reach(plan, @id, belief)) { return :too_slow }
  if @can_run and has_room_for_last(plan, @above + [@id], workers) {
    none
  } else {
    :no_room(troubles)
  }
}

pub data Ban { victim: QualityId, until: Time, length: Int }

// It fits only because of a pause, until that turn. If it's passing, it keeps no other out.
pub data Stay { until: Time, was_tried: Bool = false, is_passing: Bool = false }

// The model of one optional quality.
pub data Model {
  id: QualityId,
  counts: Bool,
  is_paused: Bool,
  above: List<QualityId>,  // Those of higher rank that can run, and aren't paused or passing.
  needed: Int,
  can_run: Bool = true,
  stay: Stay? = none,
  ban: Ban? = none,
  latest: (Time, Shortage)? = none,  // The latest shortage, while it's suspended.
  omissions: List<Omission?> = [],   // For each piece so far.
  tries: List<Try> = [],             // Those that are still to be counted.
  empty_tries: Int = 0,
  released_at: Time = 0,
  past_needs: List<(Time, Int)> = [],  // For each turn at which it counted.
}

fn models_by_rank(
  plan: Plan,
  channels: [ChannelId],
  set_aside: [QualityId] = [],
  paused: [QualityId] = [],
  passing: [QualityId] = [],
) -> List<Model> {
  well = plan.workers.map(machine => Belief { health: :well, speed: machine.speed, lag: 0 })
  var above = List<QualityId>(), models = List<Model>()
  for id in ranked(plan) {
    counts = channels.has(plan.qualities[id].channel)
    needed = (above + [id]).sum(other => load(plan, other))
    var model = Model { id, counts, is_paused: paused.has(id), above, needed }
    model.can_run = if plan.qualities[id].is_basic {
      well.any(belief => is_in_reach(plan, id, belief))
    } else {
      model.shortage(plan, well) is none and not set_aside.has(id)
    }

    if counts and model.can_run and not model.is_paused and not passing.has(id) { above.push(id) }
    models.push(model)
  }

  models.filter(model => not plan.qualities[model.id].is_basic)
}

fn Model.give_up(edit self, victim: QualityId, steady: Int, now: Time) {
  var length = 0
  if @ban is some(ban) and now - ban.until <= 8 * steady {
    length = min(2 * (ban.length + steady), 9 * steady) - steady
  }

  @ban = Ban { victim, until: now + length, length }
}

fn Model.is_set_aside(self) -> Bool { @empty_tries == 3 }

fn Model.is_on_air(self) -> Bool { @latest is none and @omissions.last() is not some(some(_)) }

// Counts each try that's over, and had been published before that time.
fn Model.count_tries(edit self, before: Time) {
  while @tries.first() is some(Try { last, is_empty }) and last.at < before {
    if @latest is none and @omissions.size == last.piece.number + 1 { return }
    if not @is_set_aside() {
      @empty_tries = if is_empty { @empty_tries + 1 } else { 0 }
    }

    _ = @tries.remove(0)
  }
}

fn Model.see_channel_stop(edit self, at: Time) {
  if @is_set_aside() {
    @released_at = at
    if edit @ban is some(ban) and ban.until > at { ban.until = at }
    @latest = (at, @latest.map(((_, why)) => why) else :no_room([]))
  }

  @empty_tries = 0
}

fn Model.record(edit self, plan: Plan, now: Time) {
  Model { id, .. } = self
  number = @omissions.size
  if number == piece_count(plan, id) or starts_at(plan, id, number + 1) > now { return }

  start = starts_at(plan, id, number)
  is_aside = @is_set_aside() or start < @released_at
  omission: Omission? = match @latest {
    _ if is_paused_at(plan, id, start) => :paused
    none if @is_on_air() => none
    some((_, :no_room(_) | :crowded_out(_))) if is_aside => :set_aside
    some((at, why)) if at > start => :short(why)
    some((at, _)) if at + plan.steady > start => :settling
    _ if not is_shared_boundary(plan, id, number) => :awaiting_boundary
    _ => none
  }

  if omission is none { @latest = none }
  if omission is none and edit @stay is some(stay) { stay.was_tried = true }
  @omissions.push(omission)
}

// Long after any pause has ended, unless it never does.
const end_of_time = 200_000

// Plays the turns ahead with nothing short, to see whether a piece would be tried during its stay.
fn Model.is_passing(self, plan: Plan, channels: [ChannelId], now: Time) -> Bool {
  stay = @stay else return false
  if stay.was_tried { return false }
  var ahead = Model {
    id: @id,
    counts: true,
    is_paused: false,
    above: [],
    needed: 0,
    latest: @latest,
    omissions: @omissions,
    stay,
  }

  for turn in now..min(stay.until, plan.length + 5000) by turn_length {
    if @ban is some(ban)
        and turn <= ban.until
        and channels.has(plan.qualities[ban.victim].channel) {
      ahead.latest = (turn, :crowded_out(ban.victim))
    }

    ahead.record(plan, turn)
    if ahead.stay?.was_tried == true { return false }
  }

  true
}

fn passing_at(models: [Model], turn: Time) -> List<QualityId> {
  models
    .filter(model => model.stay is some(stay) and stay.is_passing and turn < stay.until)
    .map(model => model.id)
}

// Shares the workers out anew for the end of each pause in force, to see who'd no longer fit.
fn find_stays(
  plan: Plan,
  edit models: List<Model>,
  channels: [ChannelId],
  set_aside: [QualityId],
  paused: [QualityId],
  now: Time,
) {
  ends = paused.map(id => {
    var turn = now
    while turn < end_of_time and is_paused_at(plan, id, turn) { turn += turn_length }
    (turn, id)
  })

  turns = [now] + ends.map(end => end.0).sorted()
  for rank in 0..models.size {
    until = turns.first_where(turn => {
      still_paused = ends.filter(end => end.0 > turn).map(end => end.1)
      passing = passing_at(models[..rank], turn)
      not models_by_rank(plan, channels, set_aside, still_paused, passing)[rank].can_run
    })

    edit model = models[rank]
    if until is some(turn) and turn > now {
      model.stay = Stay { until: turn, was_tried: model.stay?.was_tried else false }
    } else {
      model.stay = none
    }

    is_passing = model.is_passing(plan, channels, now)
    if edit model.stay is some(stay) { stay.is_passing = is_passing }
  }
}

// The last quality on air that missed a piece in this turn only for want of a slot.
fn crowded_out(plan: Plan, turn: Turn, models: [Model]) -> QualityId? {
  gap = turn.events.last_where(event => {
    :published(:missing(steps)) = event.change else return false
    model = models.first_where(other => other.id == event.piece.quality) else return false
    model.is_on_air()
      and not is_paused_at(plan, model.id, turn.now + turn_length)
      and not model.is_set_aside()
      and counting(plan, turn.now + turn_length).has(plan.qualities[model.id].channel)
      and steps.any(step => step is :no_slot | :displaced(_))
      and steps.all(step => step is :no_slot | :displaced(_) | :sent(_) | :no_time)
  })

  gap?.piece.quality
}

// What the sharing out goes by.
data Basis {
  channels: List<ChannelId> = [],  // Those that count.
  set_aside: List<QualityId> = [],
  paused: List<QualityId> = [],
}

fn basis_at(plan: Plan, models: [Model], now: Time) -> Basis {
  Basis {
    channels: counting(plan, now),
    set_aside: models.filter(model => model.is_set_aside()).map(model => model.id),
    paused: models.map(model => model.id).filter(id => is_paused_at(plan, id, now)),
  }
}

// Whether a quality that took room for its stay can no longer have a piece tried in it.
fn has_stay_run_out(plan: Plan, models: [Model], channels: [ChannelId], now: Time) -> Bool {
  models.any(model => {
    model.stay is some(stay) and not stay.is_passing and model.is_passing(plan, channels, now)
  })
}

fn share_out(plan: Plan, edit models: List<Model>, basis: Basis, now: Time) {
  Basis { channels, set_aside, paused } = basis
  find_stays(plan, edit models, channels, set_aside, paused, now)
  shares = models_by_rank(plan, channels, set_aside, paused, passing_at(models, now))
  for rank, Model { counts, is_paused, above, needed, can_run, .. } in shares {
    models[rank] = Model { ..models[rank], counts, is_paused, above, needed, can_run }
  }
}

// `victim` is the quality that was crowded out in the turn before, if one was.
fn find_shortages(
  plan: Plan,
  edit models: List<Model>,
  channels: [ChannelId],
  victim: QualityId?,
  turn: Turn,
) {
  lowest_on_air = models.find_last_where(
    model => model.counts and model.is_on_air() and not model.is_paused
  ) else 0
  for rank, edit model in models {
    if not model.counts { continue }
    var why = model.shortage(plan, turn.workers)
    if why is none and model.ban is some(ban) and turn.now <= ban.until {
      if channels.has(plan.qualities[ban.victim].channel) { why = :crowded_out(ban.victim) }
    }

    if victim is some(id)
        and (rank == lowest_on_air or (rank > lowest_on_air and not model.is_on_air())) {
      if why is none { why = :crowded_out(id) }
      if rank == lowest_on_air { model.give_up(id, plan.steady, turn.now) }
    }

    if why is some(reason) { model.latest = (turn.now, reason) }
  }
}

// A suspension may end a try before the turn records a piece, and so may the gap that it publishes
// afterwards.
fn Model.finish_turn(edit self, plan: Plan, now: Time) {
  if not @counts { return }
  @past_needs.push((now, @needed))
  @count_tries(now)
  @record(plan, now)
  @count_tries(now + 1)
}

// Returns the model of each optional quality after these turns, by rank.
pub fn modeled(plan: Plan, turns: [Turn]) -> List<Model> {
  var models = models_by_rank(plan, []), basis = Basis {}, victim: QualityId? = none
  for edit model in models { model.tries = tries_of(plan, model.id, turns) }
  for turn in turns {
    if new_stop(plan, turn.now) is some(at) {
      for edit model in models { model.see_channel_stop(at) }
    }

    earlier = replace(edit basis, basis_at(plan, models, turn.now))
    if basis != earlier or has_stay_run_out(plan, models, basis.channels, turn.now) {
      share_out(plan, edit models, basis, turn.now)
    }

    find_shortages(plan, edit models, basis.channels, victim, turn)
    for edit model in models { model.finish_turn(plan, turn.now) }
    victim = crowded_out(plan, turn, models)
  }

  models
}
