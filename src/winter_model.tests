// A tower in New York from October 31 to April, kept one hour at a time. It's written from
// NOTES.md, and shares no code with the server, not even the time zone's rules. Hour 0 and day 0
// both begin at the first midnight.
import time { Date, YearMonth }
import zone { LocalTime }

// October to April, and then the day after.
pub const month_starts = [0, 1, 31, 62, 93, 121, 152, 182]
pub const last_hour = 153 * 24

// The clocks show 1 AM twice on November 1, and skip 2 AM on March 14.
const clocks_back = 26
const clocks_forward = 134 * 24 + 3

fn on_the_wall(hour: Int) -> Int {
  if clocks_back <= hour < clocks_forward { hour - 1 } else { hour }
}

pub fn day_of(hour: Int) -> Int { on_the_wall(hour) / 24 }

pub fn midnight(day: Int) -> Int { day * 24 + Int(2 <= day <= 134) }

pub fn date_of(day: Int) -> Date {
  Date { year: 2026, month: 10, day: 31 }.plus_days(day) else never
}

pub fn month_of(number: Int) -> YearMonth { date_of(month_starts[number]).year_month() }

pub fn wall(hour: Int) -> LocalTime {
  LocalTime.read("{date_of(day_of(hour))}T{(on_the_wall(hour) % 24).zero_pad(2)}:00") else never
}

// ## The tower

pub data Fault { start: Int, end: Int? = none, is_withdrawn: Bool = false }

pub fn Fault.as_typed(self) -> Fault {
  Fault { ..self, start: on_the_wall(@start), end: @end.map(hour => on_the_wall(hour)) }
}

// The hours in which the clocks show the same time as in this one, earliest first.
fn readings_of(hour: Int) -> List<Int> {
  if clocks_back - 1 <= hour <= clocks_back { [clocks_back - 1, clocks_back] } else { [hour] }
}

fn Fault.has(self, hour: Int) -> Bool {
  not @is_withdrawn and @start <= hour < (@end else last_hour + 1)
}

pub fn Fault.is_open(self) -> Bool { @end is none and not @is_withdrawn }

fn Fault.overlaps(self, other: Fault) -> Bool {
  not (@is_withdrawn or other.is_withdrawn)
    and @start < (other.end else last_hour + 1)
    and other.start < (@end else last_hour + 1)
}

// A report, and the position of the failure that it's under.
pub data Told { position: Int, reporter: Text, start: Int }

// `homes` has a bit for each home that it supplies, in each hour. Each need likewise has a bit for
// each piece that meets it, but is one longer. It begins with hour -1, which stands for all the
// time before hour 0, since a loop there is refused too.
pub data Piece {
  is_water: Bool,
  homes: List<Int>,
  faults: List<Fault> = [],
  reports: List<Told> = [],
  needs: List<List<Int>> = [],
}

pub fn has_bit(bits: Int, bit: Int) -> Bool { ((bits >> bit) & 1) == 1 }

pub fn Piece.supplies(self, home: Int, hour: Int) -> Bool { has_bit(@homes[hour], home) }

// It starts as helpers.small_tower does, with a panel that nothing needs yet, at 09:00 UTC on
// March 1.
pub data Winter {
  now: Int = 121 * 24 + 5,
  closed_months: List<Int> = [],
  rates: List<Int> = List.filled(last_hour + 1, 600),
  pieces: List<Piece> = [
    Piece { is_water: true, homes: List.filled(last_hour + 1, 0b111111) },
    Piece { is_water: true, homes: List.filled(last_hour + 1, 0b000011) },
    Piece { is_water: false, homes: List.filled(last_hour + 1, 0b111110) },
    Piece { is_water: false, homes: List.filled(last_hour + 1, 0) },
  ],
}

pub fn Winter.closed_until(self) -> Int {
  midnight(month_starts[(@closed_months.last() else return 0) + 1])
}

fn Winter.runs(self, which: Int, hour: Int) -> Bool {
  piece = @pieces[which]
  not piece.faults.any(it => it.has(hour)) and every need in piece.needs {
    need[hour + 1] == 0
      or any other in 0..@pieces.size { has_bit(need[hour + 1], other) and @runs(other, hour) }
  }
}

// Whether a chain of at most `length` needs leads from one piece to the other.
fn Winter.leads_to(self, from: Int, to: Int, hour: Int, length: Int) -> Bool {
  length > 0 and any need in @pieces[from].needs {
    any other in 0..@pieces.size {
      has_bit(need[hour + 1], other) and (other == to or @leads_to(other, to, hour, length - 1))
    }
  }
}

pub fn Winter.is_out(self, home: Int, is_water: Bool, hour: Int) -> Bool {
  var has_any = false
  for which, piece in @pieces {
    if piece.is_water != is_water or not piece.supplies(home, hour) { continue }
    if @runs(which, hour) { return false }
    has_any = true
  }

  has_any
}

fn Winter.is_lost(self, home: Int, hour: Int) -> Bool {
  @is_out(home, true, hour) or @is_out(home, false, hour)
}

// The first three are in minutes.
pub data Count { water: Int = 0, heat: Int = 0, lost: Int = 0, cents: Int = 0 }

// From the start of day `first` to the start of day `end`, as far as that has passed.
pub fn Winter.count(self, home: Int, first: Int, end: Int) -> Count {
  var count = Count {}
  for hour in midnight(first)..min(midnight(end), @now) {
    (no_water, no_heat) = (@is_out(home, true, hour), @is_out(home, false, hour))
    count.water += 60 * Int(no_water)
    count.heat += 60 * Int(no_heat)
    count.lost += 60 * Int(no_water or no_heat)
    count.cents += @rates[hour] * Int(no_water or no_heat)
  }

  count
}

// The first hour since it last ran, or the one after this if it's running.
fn Winter.idle_since(self, which: Int) -> Int {
  var hour = @now + 1
  while hour > 0 and not @runs(which, hour - 1) { hour -= 1 }
  hour
}

// Whether this piece has left a home with nothing, in any hour since it last ran.
fn Winter.has_stranded_a_home(self, was: Winter, which: Int) -> Bool {
  any hour in was.idle_since(which)..=@now {
    any home in 0..6 {
      was.pieces[which].supplies(home, hour)
        and not @pieces.any(
          it => it.is_water == @pieces[which].is_water and it.supplies(home, hour)
        )
    }
  }
}

// Whether going from the days `was` to the days `kept` gives up an hour that the home lost in a
// closed month. Each has its first day, and the day after its last.
pub fn Winter.takes_a_final_day(self, home: Int, was: (Int, Int), kept: (Int, Int)) -> Bool {
  any hour in 0..@closed_until() {
    was.0 <= day_of(hour) < was.1 and not (kept.0 <= day_of(hour) < kept.1) and @is_lost(home, hour)
  }
}

// What's meant by the times of `typed`, for the failure at `position`. One that's as it `was` isn't
// read again. A time that the clocks showed twice is the earlier for a failure and the later for a
// repair, unless only that makes it overlap another.
pub fn Winter.read(self, which: Int, position: Int?, was: Fault?, typed: Fault) -> Fault {
  var starts = readings_of(typed.start)
  var ends: List<Int?> = [none]
  if typed.end is some(end) { ends = readings_of(end).reversed().map(hour => some(hour)) }
  if was is some(saved) and starts.has(saved.start) { starts = [saved.start] }
  if was is some(saved) and ends.has(saved.end) { ends = [saved.end] }
  var others = copy @pieces[which].faults
  if position is some(i) { _ = others.remove(i) }

  usual = Fault { start: starts[0], end: ends[0] }
  is_typed_over = others.any(it => {
    it.overlaps(usual)
      and (it.as_typed().overlaps(usual.as_typed()) or it.as_typed() == usual.as_typed())
  })

  if is_typed_over { return usual }
  for end in ends {
    for start in starts {
      fault = Fault { start, end }
      if start <= (end else start) and not others.any(it => it.overlaps(fault)) { return fault }
    }
  }

  usual
}

// ## Changes, each of which returns false if it should be refused

// The reports that someone has to be asked about, before they turn a failure into `fault`.
pub fn Winter.to_ask(self, which: Int, position: Int, asker: Str, fault: Fault) -> List<Told> {
  reports = @pieces[which].reports.filter(it => it.position == position)
  if not @pieces[which].faults[position].is_open() or reports.size == 1 { return [] }
  if fault.is_withdrawn {
    return reports.filter(it => it.reporter != asker).sorted_by(it => it.start)
  }

  reports.filter(it => (fault.end else last_hour) < it.start).sorted_by(it => it.start)
}

// A position past the end of the log adds a failure, and so do any reports that are `kept`.
pub fn Winter.save(edit self, which: Int, position: Int, fault: Fault, kept: [Told] = []) -> Bool {
  if not (fault.start <= (fault.end else fault.start) <= @now) { return false }
  was = copy @pieces[which].faults
  if was.get(position)?.is_withdrawn == true { return false }
  var faults = copy was
  if position == faults.size { faults.push(fault) } else { faults[position] = fault }
  if kept.first() is some(first) { faults.push(Fault { start: first.start }) }
  for i, one in faults {
    if faults[..i].any(other => other.overlaps(one)) { return false }
  }

  for hour in 0..@closed_until() {
    if was.any(it => it.has(hour)) != faults.any(it => it.has(hour)) { return false }
  }

  @pieces[which].reports.extend(kept.map(it => Told { ..it, position: faults.size - 1 }))
  @pieces[which].faults = faults
  true
}

pub fn Winter.report(edit self, which: Int, reporter: Str, typed: Fault) -> Bool {
  faults = copy @pieces[which].faults
  joined = if typed.is_open() { faults.find_where(it => it.is_open()) } else { none }
  fault = @read(which, joined, none, typed)
  is_saved = if joined is some(position) {
    earlier = Fault { start: min(fault.start, faults[position].start) }
    fault.start <= @now and @save(which, position, earlier)
  } else {
    not faults.has(fault) and @save(which, faults.size, fault)
  }

  told = Told { position: joined else faults.size, reporter, start: fault.start }
  if is_saved { @pieces[which].reports.push(told) }
  is_saved
}

pub fn Winter.set_rate(edit self, since: Int, cents: Int) -> Bool {
  if not (@closed_until() <= since <= @now) { return false }
  for hour in since..=last_hour { @rates[hour] = cents }
  true
}

// This moves the bits whose ticks are changed, or all of them if none is.
fn retick(edit by_hour: List<Int>, since: Int, now: Int, bits: Int) {
  changed = by_hour[now] ^ bits
  moved = if changed == 0 { 0b111111 } else { changed }
  for hour in since..by_hour.size { by_hour[hour] = (by_hour[hour] & ~moved) | (bits & moved) }
}

// A position past the last adds a need.
pub fn Winter.set_need(edit self, which: Int, position: Int, since: Int, pieces: Int) -> Bool {
  is_new = position == @pieces[which].needs.size
  if not (@closed_until() <= max(since, 0) <= @now) or (is_new and pieces == 0) { return false }
  if is_new { @pieces[which].needs.push(List.filled(last_hour + 2, 0)) }
  was = copy self
  retick(edit @pieces[which].needs[position], since + 1, @now + 1, pieces)

  has_loop = any hour in -1..=@now { @leads_to(which, which, hour, @pieces.size) }
  has_gap = any other in 0..@pieces.size {
    any hour in was.idle_since(other)..=@now {
      has_bit(was.pieces[which].needs[position][hour + 1], other)
        and @pieces[which].needs[position][hour + 1] == 0
    }
  }

  if not (has_loop or has_gap) { return true }
  @pieces = was.pieces
  if is_new { _ = @pieces[which].needs.pop() }
  false
}

pub fn Winter.set_homes(edit self, which: Int, since: Int, homes: Int) -> Bool {
  if not (@closed_until() <= since <= @now) { return false }
  was = copy self
  retick(edit @pieces[which].homes, since, @now, homes)
  is_refused = @has_stranded_a_home(was, which)
  if is_refused { @pieces = was.pieces }
  not is_refused
}

pub fn Winter.close(edit self, month: Int) -> Bool {
  if not (@closed_until() < midnight(month_starts[month + 1]) <= @now) { return false }
  for hour in @closed_until()..midnight(month_starts[month]) {
    if any home in 0..6 { @is_lost(home, hour) } { return false }
  }

  @closed_months.push(month)
  true
}

pub fn Winter.reopen(edit self, month: Int) -> Bool {
  @closed_months.last() == month and @closed_months.pop() is not none
}

test "the model's calendar is New York's" {
  expect [25, 26, 27].map(hour => wall(hour).text())
    == ["2026-11-01T01:00:00", "2026-11-01T01:00:00", "2026-11-01T02:00:00"]
  expect [121 * 24 + 5, 134 * 24 + 2, 134 * 24 + 3].map(hour => wall(hour).text())
    == ["2027-03-01T04:00:00", "2027-03-14T01:00:00", "2027-03-14T03:00:00"]
  expect every day in 1..153 {
    day_of(midnight(day)) == day and day_of(midnight(day) - 1) == day - 1
  }
}
