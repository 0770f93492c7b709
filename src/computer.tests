test "the last computer pupil in the room always covers" (seed: u64, character: Character) {
  var rng = random.new(seed)
  expect will_cover(edit rng, character, 0)
}

test "Wattle covers far more often than Mulga" {
  var rng = random.new(1), wattle = 0, mulga = 0
  for _ in 0..1000 {
    if will_cover(edit rng, :wattle, 2) { wattle += 1 }
    if will_cover(edit rng, :mulga, 2) { mulga += 1 }
  }

  expect wattle > 3 * mulga and mulga > 0
}

test "the substitute doesn't turn around in a quiet room, until it's now or never" (seed: u64) {
  var rng = random.new(seed)
  heard: List<Sound> = [:whooshes(4), :look([1]), :whooshes(0)]
  expect not will_turn_around(edit rng, heard, 2, 10, 1)
  expect will_turn_around(edit rng, heard, 1, 10, 1)
}

// How often, in a thousand tries, a substitute with one look left uses it after five whooshes.
fn last_looks(turns_left: Length, last_turn: TurnCount) -> Int {
  var rng = random.new(1), looks = 0
  for _ in 0..1000 {
    if will_turn_around(edit rng, [:whooshes(5)], turns_left, last_turn, 1) { looks += 1 }
  }

  looks
}

test "the substitute tends to keep its last look for the second half, however long the lesson" {
  (last_turn, half) = each((6, 3), (10, 5), (20, 10))
  expect last_looks(half - 1, last_turn) > 3 * last_looks(half, last_turn)
}

test "the substitute calls someone who wasn't just caught, if there's anyone" (seed: u64) {
  var rng = random.new(seed)
  heard: List<Sound> = [:reply(3, :exposed(:silence)), :whooshes(1), :look([1, 2])]
  expect choose_name(edit rng, heard, [1, 2, 3, 4]) == 4
  expect choose_name(edit rng, heard, [1, 2, 3]) is 1..=3
}
