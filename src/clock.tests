import ./span { forever }
import ./supply { Service }

fn source(service: Service, failures: [(Minute, Minute)], since: Minute = 0) -> Source {
  var connected = Timeline<Bool> {}
  connected.set(since, true)
  Source {
    equipment_id: "",
    service,
    connected,
    idle: failures.map(((start, end)) => Span { start, end }),
  }
}

fn clock_of(sources: [Source], rate: CentsPerHour = 600) -> HomeClock {
  var rates = Timeline<CentsPerHour> {}
  rates.set(0, rate)
  HomeClock { sources, rates }
}

const day = Span { start: 0, end: 1440 }

test "a home loses water only while both its pump and the backup are down" {
  clock = clock_of([source(:water, [(100, 200)]), source(:water, [(170, 260), (300, 400)])])
  expect clock.read(day) == Reading { water: 30, heat: 0, lost: 30, cents: 300 }
}

test "a boiler that's running is no backup for a pump" {
  expect clock_of([source(:water, [(0, 60)]), source(:heat, [])]).read(day).water == 60
}

test "a minute with neither water nor heat is credited once" {
  clock = clock_of([source(:water, [(100, 200)]), source(:heat, [(150, 300)])])
  expect clock.read(day) == Reading { water: 100, heat: 150, lost: 200, cents: 2000 }
  expect clock.outages(day).map(it => (it.span.start, it.span.end))
    == [(100, 150), (150, 200), (200, 300)]
}

test "a home with no equipment loses nothing" {
  expect clock_of([]).read(day) == Reading { water: 0, heat: 0, lost: 0, cents: 0 }
}

test "a backup that's connected during an outage ends it, and doesn't undo it" {
  clock = clock_of([source(:water, [(100, forever)]), source(:water, [], since: 145)])
  expect clock.read(day).lost == 45
}

test "failures that follow one another without a gap make one outage" {
  clock = clock_of([source(:heat, [(60, 90), (30, 60), (45, 45)])])
  expect clock.outages(day).map(it => it.span) == [Span { start: 30, end: 90 }]
}

test "each minute earns the rate of its own time, and the sum is rounded once" {
  var clock = clock_of([source(:water, [(0, 1), (2, 3), (4, 5), (100, 160)])], rate: 10)
  clock.rates.set(130, 200)
  expect clock.read(Span { start: 0, end: 3 }).cents == 0
  expect clock.read(Span { start: 0, end: 5 }).cents == 1
  expect clock.read(Span { start: 100, end: 200 }).cents == 105
}

test "a failure that's never repaired can be read for thousands of years" {
  clock = clock_of([source(:heat, [(0, forever)])], rate: 1_000_000)
  expect clock.read(Span { start: 0, end: 6_000_000_000 }).cents == 100_000_000_000_000
}
