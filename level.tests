const seed: Seed = [7; 16]

fn level_holding(survivors: [Survivor], capacity: Capacity) -> Level {
  var level = Level.new(capacity)
  for survivor in survivors { level.add(seed, survivor.key, survivor.count) }

  level
}

test "a full level gives back extreme keys and counts" {
  survivors: List<Survivor> = [
    Survivor { key: Int.min_value(), count: Int.min_value() },
    Survivor { key: -1, count: (1 << 126) - 1 },
    Survivor { key: 0, count: 1 - (1 << 126) },
    Survivor { key: Int.max_value(), count: 1 },
  ]

  expect level_holding(survivors, 4).recover(seed)?.sorted_by(survivor => survivor.key) == survivors
}

test "a crowded level gives nothing back until enough has been removed" {
  var level = level_holding(List.filled_by(20, key => Survivor { key, count: 1 }), 3)
  for key in reverse 0..20 {
    level.add(seed, key, -1)
    expect level.recover(seed)?.size == if key <= 3 { some(key) } else { none }
  }

  expect level.is_empty()
}

test "the fingerprint refuses a key that only the sums suggest" {
  level = level_holding([Survivor { key: 10, count: 1 }, Survivor { key: 20, count: 1 }], 1)
  expect power_sums.solve(level.sums) == [Term { point: 15, weight: 2 }]
  expect level.recover(seed) is none
}

test "the fingerprint notices survivors whose sums all cancel" {
  counts = [1, -4, 6, -4, 1]
  level = level_holding(List.filled_by(5, key => Survivor { key, count: counts[key] }), 2)
  expect level.sums == [0, 0, 0, 0]
  expect not level.is_empty() and level.recover(seed) is none
}

test "a key that's gone or repeated is refused, though the fingerprint matches" {
  right = [Survivor { key: 10, count: 3 }]
  level = level_holding(right, 2)
  expect level.accepts(right, seed)

  wrong = each(
    [Survivor { key: 10, count: 3 }, Survivor { key: 20, count: 0 }],
    [Survivor { key: 10, count: 1 }, Survivor { key: 10, count: 2 }],
  )
  expect fingerprint_of(wrong, seed) == level.fingerprint
  expect not level.accepts(wrong, seed)
}
