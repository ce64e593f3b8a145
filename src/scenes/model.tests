// A plain model of the protocol, which against_model.tests compares the broker with. It looks at a
// whole run at once, and shares no code with the broker.

// The numbers are small, so that events come close together.
pub type Small = Int where 0 <= it <= 3
type LeadUp = Int where 0 <= it <= 6
type Kind = above | below | spread | rise | fall | dip
pub type Row = [Small?; 6]

// Each name stands for a run of a row's columns.
table Name | first: Size | count: Size {
  cell1    | 0           | 1
  cell2    | 1           | 1
  cell3    | 2           | 1
  temp1    | 3           | 1
  temp2    | 4           | 1
  current  | 5           | 1
  cells    | 0           | 3
  temps    | 3           | 2
  whole    | 0           | 6
}

type Names = List<Name> where 1 <= it.size <= 4

type Mode = together | each | from_median

pub data Hunt {
  mode: Mode,
  kind: Kind,
  watched: Names,
  median_of: Names,
  level: Small,
  margin: Bool,
  within: Small,
  shown: Names,
  before: LeadUp,
  after: Small,
}

fn columns(names: [Name]) -> List<Int> {
  names.flat_map(name => List.filled_by(name.count, offset => name.first + offset))
}

fn spelled(names: [Name]) -> Text {
  names.map(name => if name is :whole { "all" } else { "{name.name}" }).join(",")
}

pub fn written(readings: [Small?]) -> Text {
  readings.map(reading => if reading is some(value) { "{value}" } else { "nan" }).join(" ")
}

// Leaves out each name that would repeat a channel, since the broker refuses those.
fn without_repeats(names: [Name]) -> Names {
  var kept = List<Name>()
  for name in names {
    if not columns([name]).any(column => columns(kept).has(column)) { kept.push(name) }
  }

  kept
}

// The names that lie within a group, or the whole group if none does.
fn part_of(group: Name, names: [Name]) -> Names {
  kept = names.filter(name => columns([name]).all(column => columns([group]).has(column)))
  if kept.is_empty() { [group] } else { kept }
}

pub fn Hunt.made_valid(self) -> Hunt {
  var watched = without_repeats(@watched)
  if @kind is :spread and columns(watched).size == 1 {
    watched.push(if watched.has(:cell1) { :cell2 } else { :cell1 })
  }

  mode: Mode = if @kind is :spread { :together } else { @mode }
  var median_of = without_repeats(@median_of)
  if mode is :from_median {
    // Both lists keep to the cells or to the temperatures, and name two channels between them.
    group: Name = if watched[0] is :temp1 | :temp2 | :temps { :temps } else { :cells }
    watched = part_of(group, watched)
    median_of = part_of(group, median_of)
    if Set.of(columns(watched + median_of)).size == 1 { median_of = [group] }
  }

  Hunt { ..self, mode, watched, median_of, shown: without_repeats(@shown) }
}

fn Hunt.looks_down(self) -> Bool { @kind is :below | :fall | :dip }

// A difference from the median is as often negative as positive.
fn Hunt.threshold(self) -> Int {
  if @mode is :from_median { @level % 3 - 1 } else { @level }
}

fn Hunt.rearm(self) -> Int {
  level = @threshold()
  if not @margin { return level }
  if @looks_down() {
    level + 1
  } else if @mode is :from_median {
    level - 1
  } else {
    max(level - 1, 0)
  }
}

pub fn Hunt.request(self) -> Text {
  within = if @kind is :dip { " within {@within + 1}" } else { "" }
  prefix = if @mode is :together { "" } else { "each " }
  suffix = if @mode is :from_median { " from median {spelled(@median_of)}" } else { "" }
  levels = "{@threshold()}{within} rearm {@rearm()}"
  trigger = "{prefix}{@kind.name} {spelled(@watched)} {levels}{suffix}"
  "{spelled(@shown)} before {@before} after {@after} when {trigger}"
}

// Floats are exact for these small numbers and their halves.
fn Hunt.baseline(self, row: Row) -> F64? {
  if @mode is not :from_median { return 0.0 }
  readings = columns(@median_of).filter_map(column => row[column]).map(value => F64(value)).sorted()
  if readings.is_empty() { return none }
  half = readings.size / 2
  if readings.size % 2 == 1 { readings[half] } else { (readings[half - 1] + readings[half]) / 2.0 }
}

// Each watched column that has a reading, with its distance from the baseline.
fn Hunt.measured(self, watched: [Int], row: Row) -> List<(Int, F64)> {
  baseline = @baseline(row) else return []
  watched.filter_map(column => row[column].map(value => (column, F64(value) - baseline)))
}

// The columns that are past a level, each twice. For a spread, they're the high one and the low
// one.
fn Hunt.culprits(self, readings: [(Int, F64)], whole_level: Int) -> List<(Int, Int)> {
  level = F64(whole_level)
  if @kind is :spread {
    return readings.flat_map(high => {
      readings.filter(low => high.1 - low.1 > level).map(low => (high.0, low.0))
    })
  }

  past =
    readings.filter(reading => if @looks_down() { reading.1 < level } else { reading.1 > level })
  past.map(reading => (reading.0, reading.0))
}

fn Hunt.is_past(self, readings: [(Int, F64)], level: Int) -> Bool {
  not @culprits(readings, level).is_empty()
}

// The samples at which a spread fires, if it watches from `start` on.
fn Hunt.spread_firings(self, watched: [Int], run: [Row], start: Int) -> List<Int> {
  var firings = List<Int>(), low = List<Int>(), high = List<Int>(), was_true = false, judged = start
  for at in start..run.size {
    now = @measured(watched, run[at])
    if now.size < 2 { continue }
    steady = now.filter(reading => run[judged][reading.0] is not none)
    judged = at
    pairs = @culprits(now, @rearm())
    is_back = pairs.any(pair => high.has(pair.0) and low.has(pair.1))
      and [@threshold(), @rearm()].any(
        level => @is_past(now, level) and not @is_past(steady, level)
      )
    goes_on = is_back or (was_true and not pairs.is_empty())
    begins = not goes_on and @is_past(now, @threshold())
    if begins { firings.push(at) }
    was_true = begins or goes_on

    failed = watched.filter(column => run[at][column] is none)
    is_low_out = failed.any(column => low.has(column))
    is_high_out = failed.any(column => high.has(column))
    low.retain(column => is_high_out or failed.has(column))
    high.retain(column => is_low_out or failed.has(column))
    if was_true {
      high += pairs.map(pair => pair.0)
      low += pairs.map(pair => pair.1)
    }
  }

  firings
}

// The samples at which a trigger on those columns fires, if it watches from `start` on.
fn Hunt.firings(self, watched: [Int], run: [Row], start: Int) -> List<Int> {
  if @kind is :spread { return @spread_firings(watched, run, start) }
  var firings = List<Int>(), began: Int? = none, was_true = false
  var unfinished = List<Int>()  // The columns that are in an event.
  for at in start..run.size {
    now = @measured(watched, run[at])
    if now.is_empty() { continue }
    held = @culprits(now, @rearm()).map(pair => pair.0)
    goes_on = held.any(column => was_true or unfinished.has(column))
    begins = not goes_on and @is_past(now, @threshold())
    if begins { began = at }
    ends = held.is_empty()
      and began is some(first)
      and watched.any(column => @has_dipped_and_recovered(column, run[first..=at]))
    fires = match @kind {
      :above | :below | :spread => begins
      :rise | :fall => begins and at > start
      :dip => ends and began is some(first) and first > start and at - first <= @within + 1
    }

    if fires { firings.push(at) }
    if ends { began = none }
    was_true = begins or goes_on
    unfinished.retain(column => run[at][column] is none)
    if was_true { unfinished += held }
  }

  firings
}

fn Hunt.has_dipped_and_recovered(self, column: Int, dip: [Row]) -> Bool {
  readings = dip.flat_map(row => @measured([column], row))
  @is_past(readings, @threshold()) and not @is_past(readings.last_items(1), @rearm())
}

// What ends the line for a firing at sample `number`, or none if there's no firing there.
fn Hunt.ending(self, run: [Row], start: Int, number: Int) -> Text? {
  watched = columns(@watched)
  if @mode is :together {
    return if @firings(watched, run, start).has(number) { "" } else { none }
  }

  fired = watched.filter(column => @firings([column], run, start).has(number))
  if fired.is_empty() { none } else { " by " + spelled(fired.map(column => Name.all[column])) }
}

// `connections` says which of the rig's connections each row came over.
pub fn Hunt.transcript(self, run: [Row], connections: [Int], start: Int) -> Text {
  endings = List.filled_by(run.size, number => @ending(run, start, number))
  var text = "", last = -1
  for fired in 0..run.size {
    ending = endings[fired] else continue
    if fired <= last { continue }
    first = max(0, fired - min(@before, 4))
    last = fired + @after
    missing = @before - (fired - first)
    text.add("capture {fired} first {first} last {last} missing {missing}{ending}\n")
    for number in first..min(last + 1, run.size) {
      if number > 0 and connections[number] != connections[number - 1] {
        text.add("resumed {number}\n")
      }

      if number > fired and endings[number] is some(names) { text.add("again {number}{names}\n") }
      readings = columns(@shown).map(column => run[number][column])
      text.add("sample {number} {10 * number} {written(readings)}\n")
    }

    if last < run.size { text.add("end\n") }
  }

  text
}
