import ./hysteresis { Loop }

fn measurement(work: Int) -> Measurement {
  curve = Loop { iron: 1, leads: List.filled(161, 0) }
  Measurement {
    specimen: :steel,
    speed: :slow,
    flaws: 0,
    mean_heat: 0,
    work,
    heat_gained: 0,
    curve,
  }
}

fn Results.numbers(self) -> List<Int> { @rows.map(row => row.number) }

test "a seventh row pushes out the oldest, and a removed row's color is used again" {
  var results = Results()
  for k in 1..=7 { results.add(measurement(k)) }
  expect results.numbers() == [2, 3, 4, 5, 6, 7]
  results.remove(4)
  older = copy results.rows
  results.add(measurement(8))
  expect results.numbers() == [2, 3, 5, 6, 7, 8] and results.rows[..5] == older
  expect Set.of(results.rows.map(row => row.ink.color[..])).size == 6
}

test "the newest row's number isn't used again once it's removed" {
  var results = Results()
  results.add(measurement(1))
  results.remove(1)
  results.add(measurement(2))
  expect results.numbers() == [2]
}

// A step removes the row at that place, or adds one if there's none there.
test "there's always a color for another row" (places: List<u8>) {
  var results = Results(), added = 0
  for place in places {
    if results.rows.get(place % 16) is some(row) {
      results.remove(row.number)
    } else {
      added += 1
      results.add(measurement(added))
    }

    expect results.rows.all(row => row.found == measurement(row.number))
    expect Set.of(results.rows.map(row => row.ink)).size == results.rows.size
  }
}
