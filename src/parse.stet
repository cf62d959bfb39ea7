// Reads a scenario from its text. README.md describes the format.
import ./fields { Fields, mistake }
import ./scenario {
  Channel, Fault, FaultKind, Length, Machine, Millis, Percent, Plan, Quality, Scenario, Span,
  WorkerId,
}

const default_delay = Span { low: 10, high: 30 }
const default_steady = 10_000
const default_piece_length = 2000

pub data Invalid { message: Text }

data Broadcast { length: Length, steady: Millis, seed: Int }
data Links { delay: Span = default_delay, loss: Percent = 0, repeat: Percent = 0 }

// What the lines so far have said.
type Draft {
  broadcast: Broadcast? = none,
  links: Links? = none,
  channels: List<Channel> = [],
  piece_length: Length = default_piece_length,  // That of the latest channel.
  qualities: List<Quality> = [],
  workers: List<Machine> = [],
  faults: List<Fault> = [],
}

type Keyword =
  | broadcast
  | network
  | channel
  | quality
  | worker
  | crash
  | cut
  | slow
  | lag
  | maintenance
  | pause

pub fn parse(text: Str) -> Scenario {
  var draft = Draft {}
  for index, line in text.trim_prefix("\u{feff}").lines() {
    words = line.cut('#').0.words().list()
    if words.is_empty() { continue }
    draft.add_line(words) catch e { fail Invalid { message: "line {index + 1}: {e.message}" } }
  }

  draft.finish() catch e { fail Invalid { message: e.message } }
}

fn Draft.add_line(edit self, words: [Str]) {
  keyword = Keyword.from_name(words[0])
    else fail mistake("`{words[0]}` isn't one of {Keyword.all.map(known => known.name).join(", ")}")

  is_named = keyword is not :broadcast | :network
  name = if is_named {
    words.get(1) else fail mistake("`{keyword.name}` needs a name")
  } else {
    ""
  }

  if name.char_list().any(c => c.is_unsafe_to_print()) { fail mistake("a name must be printable") }

  var fields = Fields(words[if is_named { 2 } else { 1 }..])
  match keyword {
    :broadcast => @set_broadcast(edit fields)
    :network => @set_network(edit fields)
    :channel => @add_channel(name, edit fields)
    :quality => @add_quality(name, edit fields)
    :worker => @add_worker(name, edit fields)
    :crash => @add_fault(name, :crash, edit fields)
    :cut => @add_fault(name, :cut, edit fields)
    :slow => @add_fault(name, :slow(fields.speed("speed")), edit fields)
    :lag => @add_fault(name, :lag(fields.length("by")), edit fields)
    :maintenance => @add_maintenance(name, edit fields)
    :pause => @add_pause(name, edit fields)
  }

  fields.finish()
}

fn Draft.set_broadcast(edit self, edit fields: Fields) {
  if @broadcast is not none { fail mistake("there's already a `broadcast` line") }
  @broadcast = Broadcast {
    length: fields.length("length"),
    steady: fields.millis("steady", default_steady),
    seed: fields.integer("seed", 1),
  }
}

fn Draft.set_network(edit self, edit fields: Fields) {
  if @links is not none { fail mistake("there's already a `network` line") }
  @links = Links {
    delay: fields.span("delay", default_delay),
    loss: fields.percent("loss", 0),
    repeat: fields.percent("repeat", 0),
  }
}

fn Draft.add_channel(edit self, name: Str, edit fields: Fields) {
  if @channels.any(other => other.name == name) { fail mistake("there's already a channel {name}") }
  @piece_length = fields.length("piece", default_piece_length)
  @channels.push(Channel {
    name,
    priority: fields.positive("priority", 1),
    deadline: fields.length("deadline"),
    on_air: fields.period(0) catch e { fail mistake("channel {name}: {e.message}") },
  })
}

fn Draft.add_quality(edit self, name: Str, edit fields: Fields) {
  if @channels.is_empty() { fail mistake("a quality must come after its channel") }
  channel = @channels.size - 1
  lower = @qualities.filter(other => other.channel == channel)
  if lower.any(other => other.name == name) { fail mistake("this channel already has {name}") }
  @qualities.push(Quality {
    name,
    channel,
    is_basic: lower.is_empty(),
    piece_length: fields.length("piece", @piece_length),
    cost: fields.span("cost"),
  })
}

fn Draft.add_pause(edit self, channel_name: Str, edit fields: Fields) {
  channel = @channels.find_where(other => other.name == channel_name)
    else fail mistake("there's no channel {channel_name} above this line")
  name = fields.word("quality")
  id = @qualities.find_where(other => other.channel == channel and other.name == name)
    else fail mistake("channel {channel_name} has no quality {name} above this line")
  edit quality = @qualities[id]
  if quality.is_basic {
    fail mistake("{channel_name} {name} is basic, so it can't be paused")
  }

  quality.pauses.add(fields.period())
}

fn Draft.add_worker(edit self, name: Str, edit fields: Fields) {
  if @workers.any(other => other.name == name) { fail mistake("there's already a worker {name}") }
  @workers.push(Machine {
    name,
    slots: fields.slot_count("slots", 1),
    speed: fields.speed("speed", 100),
  })
}

fn Draft.find_worker(self, name: Str) -> WorkerId {
  @workers.find_where(machine => machine.name == name)
    else fail mistake("there's no worker {name} above this line")
}

fn Draft.add_maintenance(edit self, name: Str, edit fields: Fields) {
  worker = @find_worker(name)
  @workers[worker].maintenance.add(fields.period())
}

fn Draft.add_fault(edit self, name: Str, kind: FaultKind, edit fields: Fields) {
  worker = @find_worker(name)
  if kind is :slow(speed) and speed >= @workers[worker].speed {
    fail mistake("`speed` must be below {name}'s own {@workers[worker].speed}%")
  }

  @faults.push(Fault { worker, kind, period: fields.period() })
}

fn Draft.finish(self) -> Scenario {
  Broadcast { length, steady, seed } = @broadcast else fail mistake("there's no `broadcast` line")
  Links { delay, loss, repeat } = (@links else Links {})
  if @channels.is_empty() { fail mistake("there's no channel") }
  if @workers.is_empty() { fail mistake("there's no worker") }
  for id, channel in @channels {
    if not @qualities.any(quality => quality.channel == id) {
      fail mistake("channel {channel.name} has no quality")
    }

    if channel.on_air.start >= length {
      fail mistake("channel {channel.name} must start before the broadcast ends")
    }
  }

  plan = Plan {
    length,
    steady,
    delay,
    channels: @channels,
    qualities: @qualities,
    workers: @workers,
  }

  Scenario { plan, seed, loss, repeat, faults: @faults }
}
