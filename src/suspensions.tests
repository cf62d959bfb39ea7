// Checks on random broadcasts that qualities are left out just when, and why, NOTES.md says.
import ./broadcasts { crowded_scenario, random_scenario, turn_length }
import ./dispatcher { Event }
import ./reasons { Pause, Shortage, Trouble }
import ./scenario { Plan, QualityId, Scenario, Time, WorkerId }
import ./sequence { Sequence }
import ./set_aside { final_gap }
import ./simulation
import ./witness { Belief, Turn, watch }

// In thousandths of one of that worker's slots, with the round trip and a tenth to spare.
fn load(
  plan: Plan,
  id: QualityId,
  worker: Belief = Belief { health: :well, speed: 100, lag: 0 },
) -> Int {
  quality = plan.qualities[id]
  trip = worker.round_trip(plan, quality.cost)
  ((trip.low + trip.high) / 2 * 1100).ceil_div(quality.piece_length)
}

fn is_in_reach(plan: Plan, id: QualityId, worker: Belief) -> Bool {
  quality = plan.qualities[id]
  trip = worker.round_trip(plan, quality.cost)
  waits =
    List.filled_by(turn_length, number => (-number * quality.piece_length).floor_mod(turn_length))
  wait = if quality.is_basic { 0 } else { waits.max() else panic("a turn has a length") }
  worker.health is not :silent | :lagging
    and wait + (trip.low + trip.high) / 2 <= plan.channels[quality.channel].deadline
}

// Fills one worker after another with the qualities, and returns whether all of the last got in.
fn has_room_for_last(plan: Plan, ids: [QualityId], workers: [Belief]) -> Bool {
  var unplaced = ids.map(id => load(plan, id))
  for worker in List.filled_by(workers.size, at => at).sorted_by(at => workers[at].speed) {
    var room = 1000 * plan.workers[worker].slots
    for at, id in ids {
      if not is_in_reach(plan, id, workers[worker]) { continue }
      (usual, here) = (load(plan, id), load(plan, id, workers[worker]))
      placed = min(unplaced[at], room * usual / here)
      room = if placed < unplaced[at] { 0 } else { room - (placed * here).ceil_div(usual) }
      unplaced[at] -= placed
    }
  }

  unplaced.last() == 0
}

fn ranked(plan: Plan) -> List<QualityId> {
  ids = List.filled_by(plan.qualities.size, id => id)
  ids.sorted_by(id => {
    quality = plan.qualities[id]
    ladder = ids.filter(other => other <= id and plan.qualities[other].channel == quality.channel)
    cost = ladder
        .filter(other => plan.qualities[other].is_basic == quality.is_basic)
        .map(other => load(plan, other))
        .max()
      else panic("the ladder has this quality")
    (not quality.is_basic, plan.channels[quality.channel].priority, cost)
  })
}

// What's short for the model's quality, if the workers are like that.
fn Model.shortage(self, plan: Plan, workers: [Belief]) -> Shortage? {
  var capacity = 0, troubles = List<Trouble>()
  for worker, belief in workers {
    if belief.health != :well { troubles.push(Trouble { worker, health: belief.health }) }
    if belief.health is :silent | :lagging { continue }
    capacity += 10 * plan.workers[worker].slots * belief.speed
  }

  if capacity < @needed { return :capacity(@needed, capacity, troubles) }
  if not workers.any(belief => is_in_reach(plan, @id, belief)) { return :too_slow }
  if @can_run and has_room_for_last(plan, @above + [@id], workers) {
    none
  } else {
    :no_room(troubles)
  }
}

data Ban { victim: QualityId, at: Time, length: Int }

// One quality of a slow model of the suspensions.
data Model {
  id: QualityId,
  above: List<QualityId>,  // Those of higher rank that can run.
  needed: Int,
  can_run: Bool = true,
  ban: Ban? = none,
  latest: (Time, Shortage)? = none,  // The latest shortage, while it's suspended.
  pauses: List<Pause?> = [],         // For each piece so far.
  final_gap: Event? = none,
}

fn models_by_rank(plan: Plan, set_aside: [QualityId] = []) -> List<Model> {
  well = plan.workers.map(machine => Belief { health: :well, speed: machine.speed, lag: 0 })
  var above = List<QualityId>(), models = List<Model>()
  for id in ranked(plan) {
    var model = Model { id, above, needed: (above + [id]).sum(other => load(plan, other)) }
    model.can_run = if plan.qualities[id].is_basic {
      well.any(belief => is_in_reach(plan, id, belief))
    } else {
      model.shortage(plan, well) is none and not set_aside.has(id)
    }

    if model.can_run { above.push(id) }
    models.push(model)
  }

  models.filter(model => not plan.qualities[model.id].is_basic)
}

fn Model.give_up(edit self, victim: QualityId, steady: Int, now: Time) {
  var length = 0
  if @ban is some(ban) and now - (ban.at + ban.length) <= 8 * steady {
    length = min(2 * (ban.length + steady), 9 * steady) - steady
  }

  @ban = Ban { victim, at: now, length }
}

// Whether its third empty try is over, and had been published before that time.
fn Model.is_set_aside(self, before: Time) -> Bool {
  gap = @final_gap else return false
  gap.at < before and (@latest is not none or @pauses.size > gap.piece.number + 1)
}

fn Model.record(edit self, plan: Plan, now: Time) {
  Model { id, .. } = self
  piece_length = plan.qualities[id].piece_length
  start = @pauses.size * piece_length
  if start >= plan.length or start + piece_length > now { return }

  siblings = plan.qualities.filter(other => other.channel == plan.qualities[id].channel)
  pause: Pause? = match @latest {
    none => none
    some((_, :no_room(_) | :crowded_out(_))) if @is_set_aside(now) => :set_aside
    some((at, why)) if at > start => :short(why)
    some((at, _)) if at + plan.steady > start => :settling
    some(_) if siblings.any(other => start % other.piece_length != 0) => :awaiting_boundary
    some(_) => none
  }

  if pause is none { @latest = none }
  @pauses.push(pause)
}

// The last quality on air that missed a piece in this turn only for want of a slot.
fn crowded_out(turn: Turn, models: [Model]) -> QualityId? {
  gap = turn.events.last_where(event => {
    :published(:missing(steps)) = event.change else return false
    model = models.first_where(other => other.id == event.piece.quality) else return false
    model.latest is none
      and not model.is_set_aside(turn.now + 1)
      and steps.any(step => step is :no_slot | :displaced(_))
      and steps.all(step => step is :no_slot | :displaced(_) | :sent(_) | :no_time)
  })

  gap?.piece.quality
}

fn modeled(plan: Plan, turns: [Turn]) -> List<Model> {
  var models = models_by_rank(plan), victim: QualityId? = none
  for edit model in models { model.final_gap = final_gap(plan, model.id, turns) }
  var set_aside = List<QualityId>()
  for turn in turns {
    ids = models.filter(model => model.is_set_aside(turn.now)).map(model => model.id)
    if ids != set_aside {
      set_aside = ids
      for rank, Model { above, needed, can_run, .. } in models_by_rank(plan, set_aside) {
        models[rank] = Model { ..models[rank], above, needed, can_run }
      }
    }

    lowest_on_air = models.find_last_where(model => model.latest is none) else 0
    for rank, edit model in models {
      var why = model.shortage(plan, turn.workers)
      if why is none and model.ban is some(ban) and turn.now <= ban.at + ban.length {
        why = :crowded_out(ban.victim)
      }

      if victim is some(id) and rank >= lowest_on_air {
        if why is none { why = :crowded_out(id) }
        if rank == lowest_on_air { model.give_up(id, plan.steady, turn.now) }
      }

      if why is some(reason) { model.latest = (turn.now, reason) }
      model.record(plan, turn.now)
    }

    victim = crowded_out(turn, models)
  }

  models
}

fn pauses(sequence: Sequence) -> List<Pause?> {
  sequence.published().map(status => if status is :suspended(pause) { pause } else { none })
}

test "each piece is left out just when a slow model leaves it out, and for the same reason" (
  seed: Int,
) {
  scenario = each(random_scenario(seed), crowded_scenario(seed))
  testimony = watch(scenario)
  for model in modeled(scenario.plan, testimony.turns) {
    expect pauses(testimony.sequences[model.id]) == model.pauses
  }
}

// The most that a worker can still be taken to do at this time, going by its real faults. A report
// stops counting once it's about two seconds and two delays old.
fn most_capacity(scenario: Scenario, worker: WorkerId, now: Time) -> Int {
  machine = scenario.plan.workers[worker]
  since = now - 2 * (1000 + scenario.plan.delay.high + turn_length)
  var speed: Int = machine.speed
  for fault in scenario.faults {
    if fault.worker != worker or fault.start > since or (fault.end else now) < now { continue }
    if fault.kind is :crash | :cut { speed = 0 }
    if fault.kind is :slow(slowed) { speed = min(speed, slowed) }
  }

  10 * machine.slots * speed
}

test "no quality is offered during a real shortage, or within `steady` after one" (seed: Int) {
  scenario = random_scenario(seed)
  plan = scenario.plan
  sequences = simulation.run(scenario, _ => {})
  for model in models_by_rank(plan) {
    length = plan.qualities[model.id].piece_length
    for now in turn_length..=plan.length by turn_length {
      capacities = List.filled_by(plan.workers.size, worker => most_capacity(scenario, worker, now))
      if capacities.sum() >= model.needed { continue }
      for number, status in sequences[model.id].published() {
        if now <= (number + 1) * length and number * length < now + plan.steady {
          expect status is :suspended(_)
        }
      }
    }
  }
}

test "a shortage blames a worker only for a fault that it really had" (seed: Int) {
  scenario = Scenario { ..random_scenario(seed), loss: 0 }
  for sequence in simulation.run(scenario, _ => {}) {
    for number, status in sequence.published() {
      :suspended(:short(:capacity(_, _, troubles) | :no_room(troubles))) = status else continue
      for Trouble { worker, health } in troubles {
        expect scenario.faults.any(fault => {
          fits = match health {
            :well => false
            :slowed(speed) => fault.kind == :slow(speed)
            :lagging => fault.kind is :lag(_)
            :silent => fault.kind is :crash | :cut | :lag(_)
          }

          fits
            and fault.worker == worker
            and fault.start <= sequence.start(number + 1) + turn_length
        })
      }
    }
  }
}
