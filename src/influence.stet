// Applies the elastic influence of every patch on every other.
//
// Influence depends only on the offset between two patches, so along the roller it's a convolution.
// Each column is transformed, each frequency then has a small real matrix that mixes its columns,
// and the columns are transformed back.
import math { pi }
import ./cosine { Mixer }
import ./direct_sum { DirectSum }
import ./fourier {
  Complex, Root, Transform, column_size, get, join_pair, pair_size, put, real_at, split_pair,
}
import ./grid { Grid }
import ./half_space { Coefficients }
import ./lanes {
  Doubles, Lanes, Singles, double_lanes, doubles_by, doubles_of, narrowed, repeated, single_lanes,
}

// The influence on one grid, at one precision.
pub type Kernel<T: Float + Ordered, n> {
  pub readonly transform: Transform<T, n>,
  mixer: Mixer<T>,
  half_columns: Size,
  // Each vector of frequencies has a gain for each of the mixer's waves.
  gains: List<Lanes<T, n>>,
}

// How many vectors apart the columns have to be in scratch space. The odd one keeps a row's vectors
// from competing for one place in the cache.
pub fn Kernel.pitch(self) -> Size { column_size(@transform.vectors) + 1 }

pub fn Kernel.new_scratch(self) -> List<Lanes<T, n>> {
  List.filled(@half_columns * @pitch(), repeated<T, n>(T(0)))
}

// Works out the deflections from the pressures on the first `reach` columns. `scratch` has a part
// for each column, `pitch` vectors apart. `split_in` has to split a column's pressures into its
// part, by `transform`. `read_out` is given every part, whose real vectors are then the
// deflections.
pub inline fn Kernel.convolve(
  self,
  edit scratch: [Lanes<T, n>],
  pitch: Size,
  reach: Size,
  split_in: fn(Size, edit [Lanes<T, n>]),
  read_out: fn(Size, [Lanes<T, n>]),
) {
  for i in 0..reach {
    edit column = scratch[i * pitch..][..column_size(@transform.vectors)]
    split_in(i, edit column)
  }

  @mix_columns(edit scratch, pitch, reach)
  for i in 0..@half_columns {
    edit column = scratch[i * pitch..][..column_size(@transform.vectors)]
    @transform.join_column(edit column)
    read_out(i, column)
  }
}

// Finishes the transform of the first `reach` columns, mixes them into all the columns, and starts
// the transform back. It takes a pair of vectors from each at a time, which all fit in the cache.
simd fn Kernel.mix_columns(self, edit scratch: [Lanes<T, n>], pitch: Size, reach: Size) {
  zero = repeated<T, n>(T(0))
  m = @mixer.columns

  // Each of a pair's four vectors has a run, in which there's one from each column.
  var runs = List.filled(pair_size * m, zero), waves = List.filled(2 * m, zero)
  for pair in 0..@transform.vectors / 2 {
    roots = @transform.pair_roots(pair)
    for i in 0..reach {
      values = scratch[i * pitch + pair_size * pair..][..pair_size]
      (low, high) = split_pair(roots, (get(values, 0), get(values, 1)))

      // The processor can't follow this many columns ahead by itself.
      for k in pair_size..2 * pair_size { scratch.prefetch(i * pitch + pair_size * pair + k) }
      (runs[i], runs[m + i], runs[2 * m + i], runs[3 * m + i]) = (low.re, low.im, high.re, high.im)
    }

    for i in reach..m {
      (runs[i], runs[m + i], runs[2 * m + i], runs[3 * m + i]) = (zero, zero, zero, zero)
    }

    @mixer.mix(@gains.chunk(2 * pair, 2 * m), edit runs[..2 * m], edit waves)
    @mixer.mix(@gains.chunk(2 * pair + 1, 2 * m), edit runs[2 * m..], edit waves)
    for i in 0..@half_columns {
      mixed = (
        Complex { re: runs[i], im: runs[m + i] },
        Complex { re: runs[2 * m + i], im: runs[3 * m + i] },
      )
      (low, high) = join_pair(roots, mixed)

      // The next pair's gains are seldom still in the cache. It has 4m, so each column fetches
      // four.
      for k in 0..4 { @gains.prefetch(4 * (m * (pair + 1) + i) + k) }
      edit values = scratch[i * pitch + pair_size * pair..][..pair_size]
      put(edit values, 0, low)
      put(edit values, 1, high)
    }
  }
}

// A pair of single vectors holds the frequencies of two pairs of double ones.
simd fn in_single_precision(
  precise: Kernel<F64, double_lanes>,
  take transform: Transform<F32, single_lanes>,
  scale: F64,
) -> Kernel<F32, single_lanes> {
  waves = 2 * precise.mixer.columns
  var gains = List<Singles>()
  gains.reserve(transform.vectors * waves)
  for vector in 0..transform.vectors {
    first = precise.gains.chunk(2 * vector - vector % 2, waves)
    second = precise.gains.chunk(2 * vector - vector % 2 + 2, waves)
    for i in 0..waves { gains.push(narrowed(first[i] * scale, second[i] * scale)) }
  }

  Kernel {
    transform,
    mixer: cosine.mixer_for<F32>(precise.half_columns),
    half_columns: precise.half_columns,
    gains,
  }
}

// Splits a column that has these values, and then zeros.
simd fn split_values(
  transform: Transform<F64, double_lanes>,
  values: [F64],
  edit column: [Doubles],
) {
  whole = values.size / double_lanes
  var last = doubles_of(0.0)
  for k, value in values[double_lanes * whole..] { last.at[k] = value }
  transform.split_column(edit column, i => {
    if i < whole {
      doubles_by(k => values[double_lanes * i + k])
    } else if i == whole {
      last
    } else {
      doubles_of(0.0)
    }
  })
}

simd fn copy_real_parts(column: [Doubles], edit values: [F64]) {
  claim every row in 0..values.size {
    2 * (row / double_lanes) < column.size
      and identical(values[row], column[2 * (row / double_lanes)].at[row % double_lanes])
  }

  whole = values.size / double_lanes
  for i in 0..whole {
    real = column[real_at(i)]
    edit part = values[double_lanes * i..][..double_lanes]
    for k in 0..double_lanes { part[k] = real.at[k] }
  }

  for row in double_lanes * whole..values.size {
    values[row] = column[real_at(whole)].at[row - double_lanes * whole]
  }
}

// The influence of a wave of pressure that turns by `angle` from each row to the next, at each
// offset between two columns, as a share of `compliance`.
pub data Spectrum { angle: F64, by_offset: List<F64> }

// A kernel in the making. Each vector of frequencies has a gain for each offset between two
// columns, where a Kernel's has one for each of its mixer's waves.
data OffsetGains {
  transform: Transform<F64, double_lanes>,
  mixer: Mixer<F64>,
  half_columns: Size,
  gains: List<Doubles>,
}

fn OffsetGains.new(half_columns: Size, roots: [Root<F64>]) -> OffsetGains {
  transform = fourier.transform_for<F64, double_lanes>(roots)
  mixer = cosine.mixer_for<F64>(half_columns)
  gains = List.filled(transform.vectors * 2 * mixer.columns, doubles_of(0.0))
  OffsetGains { transform, mixer, half_columns, gains }
}

// How many gains each vector of frequencies has. Those past the grid's offsets stay 0.
fn OffsetGains.offsets(self) -> Size { 2 * @mixer.columns }

// `split` is the column of coefficients for this offset, and `own` is the first of them.
simd fn OffsetGains.set(edit self, offset: Size, split: [Doubles], own: F64, unit: F64) {
  // The coefficients only reach one way along the roller. Their reflection adds the conjugate, and
  // row 0 is in both. The division makes up for the doubling in each join.
  scale = doubles_of(unit / F64(@transform.vectors * double_lanes))
  offsets = @offsets()
  for pair in 0..@transform.vectors / 2 {
    (first, second) = (2 * pair, 2 * pair + 1)
    (low, high) = split_pair(@transform.pair_roots(pair), (get(split, first), get(split, second)))
    @gains[first * offsets + offset] = (low.re + low.re - doubles_of(own)) * scale
    @gains[second * offsets + offset] = (high.re + high.re - doubles_of(own)) * scale
  }
}

// Returns the spectrum at the transform's nearest frequency to an angle from 0 to pi.
fn OffsetGains.spectrum_near(self, angle: F64, compliance: F64) -> Spectrum {
  frequencies = double_lanes * @transform.vectors
  step = (angle / pi * F64(frequencies)).floor().to_int_clamped(0, frequencies - 1)
  (vector, lane) = @transform.place_of(step)
  gains = @gains.chunk(vector, @offsets())[..2 * @half_columns]
  Spectrum {
    angle: pi * (F64(step) + 0.5) / F64(frequencies),
    by_offset: gains.map(gain => gain.at[lane] * F64(frequencies) / compliance),
  }
}

// Returns about two for each octave, from the shortest wave to one that's longer than the roller.
fn OffsetGains.spectra(self, rows: Size, compliance: F64) -> List<Spectrum> {
  count = 2 * Int(u64(max(rows, 8) - 1).bit_width()) + 2
  List.filled_by(count, i => {
    angle = pi * F64(2 * max(rows, 4)).pow(-F64(i) / F64(count - 1))
    @spectrum_near(angle, compliance)
  })
}

// The waves' gains overwrite the offsets', which are no longer there to be read.
fn OffsetGains.into_kernel(take self) -> Kernel<F64, double_lanes> {
  offsets = @offsets()
  var gains = take @gains
  for vector in 0..@transform.vectors { @mixer.diagonalize(edit gains.chunk(vector, offsets)) }
  Kernel { transform: take @transform, mixer: take @mixer, half_columns: @half_columns, gains }
}

// All that's read straight from Love's solution, which is only worked out once for each offset
// between two columns. The first four fields are as in an Influence.
data ByOffset {
  compliance: F64,
  own_row: List<F64>,
  next_row: List<F64>,
  direct_sum: DirectSum,
  gains: OffsetGains,
}

fn ByOffset.new(grid: Grid, modulus: F64, roots: [Root<F64>]) -> ByOffset {
  frequencies = roots.size
  coefficients = Coefficients(grid, frequencies, modulus)
  var gains = OffsetGains(grid.half_columns, roots), direct_sum = DirectSum(grid)
  var own_row = List<F64>(), next_row = List<F64>()
  var deflections = List.filled(frequencies, 0.0)
  var column = List.filled(column_size(gains.transform.vectors), doubles_of(0.0))
  for offset in 0..grid.columns() {
    coefficients.fill(offset, edit deflections)
    own_row.push(deflections[0])
    next_row.push(deflections[1])
    direct_sum.push(deflections[..grid.rows], own_row[0])
    split_values(gains.transform, deflections, edit column)
    gains.set(offset, column, deflections[0], coefficients.unit)
  }

  own = own_row[0]
  ByOffset {
    compliance: own * coefficients.unit,
    own_row: own_row.map(deflection => deflection / own),
    next_row: next_row.map(deflection => deflection / own),
    direct_sum,
    gains,
  }
}

pub type Influence {
  pub readonly grid: Grid,
  pub readonly modulus: F64,
  // The deflection in mm that 1 MPa causes on its own patch.
  pub readonly compliance: F64,
  // As a share of that, the deflection at each offset across its own row and the next.
  pub readonly own_row: List<F64>,
  pub readonly next_row: List<F64>,
  // The preconditioner is fitted to these.
  pub readonly spectra: List<Spectrum>,
  // This takes MPa and gives mm.
  pub readonly precise: Kernel<F64, double_lanes>,
  // This gives multiples of `compliance`.
  pub readonly quick: Kernel<F32, single_lanes>,
  direct_sum: DirectSum,
}

// `modulus` is the two bodies' combined stiffness, in MPa.
pub fn Influence.new(grid: Grid, modulus: F64) -> Influence {
  claim identical(result.grid, grid) and identical(result.modulus, modulus)

  // A transform needs a power of two, and at least a pair of vectors at either precision.
  roots = fourier.splitting_roots(max(1 << Int(u64(grid.rows - 1).bit_width()), 2 * single_lanes))
  ByOffset { compliance, own_row, next_row, direct_sum, gains } = ByOffset(grid, modulus, roots)
  spectra = gains.spectra(grid.rows, compliance)
  precise = gains.into_kernel()
  quick =
    in_single_precision(precise, fourier.transform_for<F32, single_lanes>(roots), 1.0 / compliance)
  Influence { grid, modulus, compliance, own_row, next_row, spectra, precise, quick, direct_sum }
}

// Returns a lower limit on the deflection that any pattern of pressure causes for its size, as a
// share of `compliance`. The least is a checkerboard's, which is 0.59 to 0.75 of a patch's shorter
// side over the modulus.
pub fn Influence.least_response(self) -> F64 {
  0.55 * min(@grid.patch_length(), @grid.patch_width()) / (@modulus * @compliance)
}

// The deflections in mm that some pressures cause, as the transform leaves them. Only
// `Influence.deflections` makes one, so the first three fields say what it was worked out from.
pub type Deflections {
  pub readonly grid: Grid,
  pub readonly modulus: F64,
  pub readonly pressures: ProofOnly<List<F64>>,
  parts: List<Doubles>,
  pitch: Size,
}

// Real and imaginary vectors take turns in a part, and a deflection is in a real one.
pub spec fn Deflections.at(self, column: Int, row: Int) -> F64 {
  if @parts.get(column * @pitch + 2 * (row / double_lanes)) is some(real) and row >= 0 {
    real.at[row % double_lanes]
  } else {
    F64.nan()
  }
}

pub fn Deflections.get(self, column: Size, row: Size) -> F64 {
  @parts[column * @pitch + real_at(row / double_lanes)].at[row % double_lanes]
}

pub spec fn Deflections.has(self, deflection: F64) -> Bool {
  any column in 0..@grid.half_columns {
    any row in 0..@grid.rows { @at(column, row) == deflection }
  }
}

pub fn Deflections.fill_column(self, column: Size, edit values: [F64]) {
  claim every row in 0..values.size { identical(values[row], @at(column, row)) }

  copy_real_parts(@parts.chunk(column, @pitch), edit values)
}

// Works out the deflections from a half grid's pressures in MPa.
pub fn Influence.deflections(self, pressures: [F64]) -> Deflections {
  require pressures.size == @grid.half_size()

  claim identical(result.grid, @grid) and identical(result.modulus, @modulus)
  claim identical(result.pressures, pressures)

  var parts = @precise.new_scratch()
  pitch = @precise.pitch()
  @precise.convolve(
    edit parts,
    pitch,
    @grid.half_columns,
    (i, edit column) => split_values(
      @precise.transform,
      pressures.chunk(i, @grid.rows),
      edit column,
    ),
    (_, _) => {},
  )

  Deflections { grid: @grid, modulus: @modulus, pressures: proof_only(pressures), parts, pitch }
}

// The same, into a half grid.
pub fn Influence.deflect(self, pressures: [F64], edit deflections: [F64]) {
  found = @deflections(pressures)
  for i in 0..@grid.half_columns { found.fill_column(i, edit deflections.chunk(i, @grid.rows)) }
}

// Returns one patch's deflection in mm, without using a transform.
pub fn Influence.summed_deflection(self, pressures: [F64], column: Size, row: Size) -> F64 {
  @compliance * @direct_sum.at(pressures, column, row)
}
