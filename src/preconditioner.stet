// Estimates the pressures that would close some gaps, on a contact of any outline.
//
// At each frequency along the roller, the influence matrix has a triangle W (see triangle.stet).
// Applying W, clearing the patches that don't touch, and applying W's transpose would be exact for
// a contact of any even width, and it's close where the width changes. Each step of a search that's
// steered this way gains about a digit.
//
// W changes smoothly with the frequency, so it's fitted by one matrix for each level of a pyramid,
// and one more for the first level smoothed. Quick changes only reach a few columns, so the large
// levels' matrices are narrow bands.
//
// Deflections are in multiples of the one that a unit of pressure causes on its own patch.
import math { pi }
import ./influence { Influence }
import ./lanes { Singles, repeated }
import ./pyramid { Level, group }
import ./triangle { Triangle, inverse_factor }

// What one column takes from each of those from `first` on.
data Stencil { first: Size, weights: List<F32> }

// W or its transpose. Each column has a stencil for each level, and then the smoothed one.
pub type Factor { levels: List<Level>, stencils: List<List<Stencil>> }

pub type Preconditioner {
  pub readonly levels: List<Level>,
  // A column takes from those nearer the center line by `outward`, and farther from it by `inward`.
  pub readonly outward: Factor,
  pub readonly inward: Factor,
  // What `outward` makes of a level gap of 1. It's also how much each column adds to the load.
  pub readonly level_response: List<F64>,
  // For one row alone, and with its reflection beside it.
  end_row: Triangle,
  reflected_end_row: Triangle,
}

// Takes the influence at each offset between two columns.
fn triangle_for(by_offset: [F64]) -> Triangle? {
  inverse_factor(by_offset.size / 2, (i, j) => by_offset[i - j] + by_offset[i + j + 1])
}

// Returns the matrices whose sum comes closest to W at frequencies that cover every octave, by
// least squares. Each is laid out as a triangle's entries are.
simd fn fitted_terms(influence: Influence, levels: Size) -> List<List<F64>>? {
  grid = influence.grid
  count = 2 * levels + 4
  spectra = List.filled_by(
    count,
    i => influence.spectrum_near(pi * F64(2 * grid.rows).pow(-F64(i) / F64(count - 1))),
  )
  responses = spectra.map(spectrum => List.filled_by(levels + 1, term => {
    if term < levels {
      pyramid.response(spectrum.angle, term)
    } else {
      pyramid.smoothed_response(spectrum.angle)
    }
  }))

  // W shrinks with the frequency, until a wave is longer than the contact is wide.
  weights = spectra.map(spectrum => 1.0 / (spectrum.angle + grid.patch_length() / grid.half_width))
  normal = try inverse_factor(levels + 1, (a, b) => {
    var sum = 0.0
    for i, response in responses { sum += weights[i] * response[a] * response[b] }
    sum
  })

  var terms =
    List.filled(levels + 1, List.filled(grid.half_columns * (grid.half_columns + 1) / 2, 0.0))
  for i, spectrum in spectra {
    sample = try triangle_for(spectrum.by_offset)
    for term, share in normal.solve(responses[i]) {
      edit sum = terms[term]
      for k, entry in sample.entries { sum[k] += weights[i] * share * entry }
    }
  }

  terms
}

// Returns none if the grid is so odd that its influence can't be factored, or so much wider than
// it's long that factoring would cost more than it saved.
pub fn for_influence(influence: Influence) -> Preconditioner? {
  grid = influence.grid
  columns = grid.half_columns
  if columns > max(4 * grid.rows, 128) { return none }
  levels = pyramid.levels_for(grid.rows)
  (coarsest, smoothed) = (levels.size - 1, levels.size)
  var terms = try fitted_terms(influence, levels.size)
  var outward = List.filled(columns, List.filled(terms.size, Stencil { first: 0, weights: [] }))
  var inward =
    List.filled_by(columns, first => List.filled(terms.size, Stencil { first, weights: [] }))
  var level_response = List.filled(columns, 0.0)

  // What's outside a term's band moves to the next level, so that slow changes still see all of it.
  for term in [smoothed] + List.filled_by(levels.size, level => level) {
    level = if term == smoothed { 0 } else { term }
    spread = (0.5 * grid.patch_length() / grid.patch_width()).ldexp(level).ceil()
    band = if level == coarsest { columns } else { spread.to_int_clamped(2, max(columns, 2)) }
    for i in 0..columns {
      (row, first) = (i * (i + 1) / 2, max(i - band, 0))
      for j in 0..first { terms[level + 1][row + j] += terms[term][row + j] }
      outward[i][term] = Stencil {
        first,
        weights: terms[term][row + first..=row + i].map(entry => F32(entry)),
      }

      for k, weight in outward[i][term].weights {
        inward[first + k][term].weights.push(weight)
        level_response[i] += F64(weight)
      }
    }
  }

  (own_row, next_row) = (influence.own_row, influence.next_row)
  Preconditioner {
    levels,
    outward: Factor { levels, stencils: outward },
    inward: Factor { levels, stencils: inward },
    level_response,
    end_row: try triangle_for(own_row),
    reflected_end_row: try triangle_for(
      List.filled_by(own_row.size, i => own_row[i] + next_row[i])
    ),
  }
}

// How many vectors a column needs for all of its levels.
pub fn Preconditioner.pyramid_size(self) -> Size { @levels[@levels.size - 1].end() }

// The pyramid treats each end of the roller as a mirror, which makes it too soft there. Returns the
// pressures to add to an end row, to raise its touching patches by `deflections`.
pub fn Preconditioner.end_correction(self, deflections: [F64]) -> List<F64> {
  (alone, reflected) = (@end_row.solve(deflections), @reflected_end_row.solve(deflections))
  List.filled_by(alone.size, i => alone[i] - reflected[i])
}

inline fn weighted_group<size>(
  weights: [F32],
  pyramids: [Singles],
  pitch: Size,
  start: Size,
  edit sums: [Singles],
) {
  var sum = [repeated<F32, 16>(0.0); size], at = start
  for weight in weights {
    values = pyramids[at..][..size]
    for i in 0..size {
      sum[i] = values[i].mul_add(repeated<F32, 16>(weight), sum[i])
    }

    at += pitch
  }

  edit out = sums[..size]
  for i in 0..size { out[i] = sum[i] }
}

inline fn Stencil.apply(
  self,
  level: Level,
  pyramids: [Singles],
  pitch: Size,
  reach: Size,
  edit sums: [Singles],
) {
  weights = @weights.first_items(reach - @first)
  start = @first * pitch + level.start
  var at: Size = 0
  while at + group < level.vectors {
    weighted_group<2 * group>(weights, pyramids, pitch, start + at, edit sums[at..])
    at += 2 * group
  }

  if at < level.vectors {
    weighted_group<group>(weights, pyramids, pitch, start + at, edit sums[at..])
  }
}

// Works out one column of the product, at the start of `out`, which needs room for two pyramids.
// `pyramids` has one for each of the first `reach` columns, `pitch` vectors apart.
pub simd fn Factor.apply(
  self,
  column: Size,
  pyramids: [Singles],
  pitch: Size,
  reach: Size,
  edit out: [Singles],
) {
  stencils = @stencils[column]
  (top, spare) = (@levels[0], out.size / 2)
  stencils[@levels.size].apply(top, pyramids, pitch, reach, edit out[spare..])
  for i, level in @levels {
    stencils[i].apply(level, pyramids, pitch, reach, edit out[level.start..])
  }

  pyramid.refine(@levels, edit out)
  pyramid.add_smoothed(edit out[spare..], top.rows, edit out[..spare][..top.vectors])
}
