// Reads the named values on a line of a scenario, such as `slots 2 speed 150%`.
import time
import ./scenario { Length, Millis, Percent, Period, SlotCount, Span, Speed, Time }

pub data Mistake { message: Text }

// The values that haven't been read yet, by name.
pub type Fields { unread: Map<Text, Text> }

pub fn mistake(message: Str) -> Mistake { Mistake { message } }

pub fn Fields.new(words: [Str]) -> Fields {
  var unread = Map<Text, Text>()
  for pair in words.chunks(2) {
    [name, value] = pair else fail mistake("`{pair[0]}` has no value")
    if unread.has(name) { fail mistake("`{name}` is given twice") }
    unread[name] = value
  }

  Fields { unread }
}

// Fails if a value is left over, so that a misspelled name isn't silently ignored.
pub fn Fields.finish(self) {
  if @unread.keys().first() is some(name) { fail mistake("`{name}` doesn't belong on this line") }
}

// A value with no fallback is required.
fn Fields.value<T: Plain>(
  edit self,
  name: Str,
  fallback: T?,
  expected: Str,
  parse: fn(Str) -> T?,
) -> T {
  if fallback is some(usual) and not @unread.has(name) { return usual }
  text = @word(name)
  parse(text) else fail mistake("`{name}` must be {expected}, not `{text}`")
}

pub fn Fields.word(edit self, name: Str) -> Text {
  @unread.swap_remove(name) else fail mistake("`{name}` is missing")
}

pub fn Fields.integer(edit self, name: Str, fallback: Int) -> Int {
  @value<Int>(name, fallback, "a whole number", text => text.to_int())
}

pub fn Fields.positive(edit self, name: Str, fallback: Int) -> Int {
  @value<Int>(name, fallback, "a whole number from 1 up", text => {
    number = try text.to_int()
    if number >= 1 { number } else { none }
  })
}

pub fn Fields.slot_count(edit self, name: Str, fallback: SlotCount) -> SlotCount {
  @value<SlotCount>(name, fallback, "from 1 to 10000", text => SlotCount.of(try text.to_int()))
}

pub fn Fields.percent(edit self, name: Str, fallback: Percent) -> Percent {
  @value<Percent>(name, fallback, "from 0% to 100%", text => Percent.of(try parse_percent(text)))
}

pub fn Fields.speed(edit self, name: Str, fallback: Speed? = none) -> Speed {
  @value<Speed>(name, fallback, "from 1% to 100000%", text => Speed.of(try parse_percent(text)))
}

pub fn Fields.millis(edit self, name: Str, fallback: Millis? = none) -> Millis {
  @value<Millis>(name, fallback, "a time from 0s to 365d", parse_millis)
}

pub fn Fields.length(edit self, name: Str, fallback: Length? = none) -> Length {
  @value<Length>(
    name,
    fallback,
    "a time from 1ms to 365d",
    text => Length.of(try parse_millis(text)),
  )
}

pub fn Fields.span(edit self, name: Str, fallback: Span? = none) -> Span {
  @value<Span>(name, fallback, "a time or a rising range, such as 1s or 800ms..1.2s", parse_span)
}

// Reads `from` and `until`.
pub fn Fields.period(edit self, fallback_start: Millis? = none) -> Period {
  start = @millis("from", fallback_start)
  end: Time? = if @unread.has("until") { @millis("until") } else { none }
  if end is some(until) and until <= start { fail mistake("`until` must be later than `from`") }
  Period { start, end }
}

fn parse_percent(text: Str) -> Int? { (try text.strip_suffix("%")).to_int() }

fn parse_millis(text: Str) -> Millis? {
  duration = try time.parse_duration(text)
  if duration.micros() % 1000 == 0 { Millis.of(duration.ms()) } else { none }
}

fn parse_span(text: Str) -> Span? {
  (first, second) = text.cut_text("..")
  low = try parse_millis(first)
  high = try parse_millis(second else first)
  if low <= high { Span { low, high } } else { none }
}
