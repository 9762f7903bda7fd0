import random

test "mixing matches the matrix that the gains stand for" (seed: u64) {
  mixer = mixer_for<F64>(each(1, 9, 32, 33, 128))
  columns = mixer.columns
  var rng = random.new(seed), by_offset = List<F64>(), values = List<F64>()
  for _ in 0..2 * columns { by_offset.push(rng.float()) }
  for _ in 0..columns { values.push(rng.float() - 0.5) }
  var gains = by_offset.map(gain => Lanes { at: [gain] })
  var mixed = values.map(value => Lanes { at: [value] })
  var waves = copy gains
  mixer.diagonalize(edit gains)
  mixer.mix(gains, edit mixed, edit waves)
  for i in 0..columns {
    terms =
      List.filled_by(columns, j => (by_offset[(i - j).abs()] + by_offset[i + j + 1]) * values[j])
    expect mixed[i].at[0].is_near(terms.sum(), 1e-11)
  }
}
