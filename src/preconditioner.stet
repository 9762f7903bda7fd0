// Estimates the pressures that would close some gaps, on a contact of any outline.
//
// At each frequency along the roller, the influence matrix has a triangle W (see triangle.stet).
// Applying W, clearing the patches that don't touch, and applying W's transpose would be exact for
// a contact of any even width, and it's close where the width changes. Each step of a search that's
// steered this way gains about a digit.
//
// W changes smoothly with the frequency, so it's fitted by one matrix for each level of a pyramid,
// and one more for the first level smoothed. Quick changes only reach a few columns, so the large
// levels' matrices are narrow bands.
//
// Deflections are in multiples of the one that a unit of pressure causes on its own patch.
import math
import ./grid { Grid }
import ./influence { Influence }
import ./lanes { Singles, singles_of }
import ./pyramid { Level, Tap, group }
import ./triangle { Triangle, inverse_factor }

// The coarser levels' columns are worked out in blocks of this many, which share their loads.
pub const block = 4

// What each of a block's columns takes from each column from `first` on.
data Stencil { first: Size, weights: List<[F32; block]> }

// W or its transpose.
pub type Factor {
  levels: List<Level>,
  is_outward: Bool,
  // For each column, the first level's weights, from its own column to the farthest.
  taps: List<List<Tap>>,
  // For each level after the first, a stencil for each block.
  stencils: List<List<Stencil>>,
}

// A triangle's entries, of which only those within `band` of the diagonal are used.
data Term { entries: List<F64>, band: Size }

// Returns what one column takes from another.
fn Term.weight(self, is_outward: Bool, to: Int, from: Int, columns: Size) -> F32 {
  (i, j) = if is_outward { (to, from) } else { (from, to) }
  if i < columns and j <= i <= j + @band { F32(@entries[i * (i + 1) / 2 + j]) } else { 0.0 }
}

// The last term is the smoothed one.
fn Factor.new(levels: [Level], terms: [Term], columns: Size, is_outward: Bool) -> Factor {
  (plain, smoothed) = (terms[0], terms[levels.size])
  taps = List.filled_by(columns, to => {
    count = 1 + min(plain.band, if is_outward { to } else { columns - 1 - to })
    List.filled_by(count, away => {
      column = if is_outward { to - away } else { to + away }
      Tap {
        column,
        plain: plain.weight(is_outward, to, column, columns),
        smoothed: smoothed.weight(is_outward, to, column, columns),
      }
    })
  })

  stencils = terms[1..levels.size].map(term => List.filled_by(columns.ceil_div(block), number => {
    to = number * block
    (first, end) = if is_outward {
      (max(to - term.band, 0), to + block)
    } else {
      (to, to + block + term.band)
    }

    weights = List.filled_by(min(end, columns) - first, from => {
      var each = [F32(0); block]
      for i in 0..block {
        each[i] = term.weight(is_outward, to + i, first + from, columns)
      }

      each
    })

    Stencil { first, weights }
  }))

  Factor { levels, is_outward, taps, stencils }
}

pub type Preconditioner {
  pub readonly levels: List<Level>,
  // A column takes from those nearer the center line by `outward`, and farther from it by `inward`.
  pub readonly outward: Factor,
  pub readonly inward: Factor,
  // What `outward` makes of a level gap of 1. It's also how much each column adds to the load.
  pub readonly level_response: List<F64>,
  // For one row alone, and with its reflection beside it.
  end_row: Triangle,
  reflected_end_row: Triangle,
}

// Takes the influence at each offset between two columns.
fn triangle_for(by_offset: [F64]) -> Triangle? {
  inverse_factor(by_offset.size / 2, (i, j) => by_offset[i - j] + by_offset[i + j + 1])
}

// Returns the matrices whose sum comes closest to W at frequencies that cover every octave, by
// least squares. Each is laid out as a triangle's entries are.
simd fn fitted_terms(influence: Influence, levels: Size) -> List<List<F64>>? {
  grid = influence.grid
  spectra = influence.spectra
  responses = spectra.map(spectrum => List.filled_by(levels + 1, term => {
    if term < levels {
      pyramid.response(spectrum.angle, term)
    } else {
      pyramid.smoothed_response(spectrum.angle)
    }
  }))

  // W shrinks with the frequency, until a wave is longer than the contact is wide.
  weights = spectra.map(spectrum => 1.0 / (spectrum.angle + grid.patch_length() / grid.half_width))
  normal = try inverse_factor(levels + 1, (a, b) => {
    var sum = 0.0
    for i, response in responses { sum += weights[i] * response[a] * response[b] }
    sum
  })

  var terms =
    List.filled(levels + 1, List.filled(grid.half_columns * (grid.half_columns + 1) / 2, 0.0))
  for i, spectrum in spectra {
    sample = try triangle_for(spectrum.by_offset)
    for term, share in normal.solve(responses[i]) {
      edit sum = terms[term]
      for k, entry in sample.entries { sum[k] += weights[i] * share * entry }
    }
  }

  terms
}

// Narrows each level's matrix to the columns that its quick changes reach. What's outside its band
// moves to the next level, so that slow changes still see all of it.
fn banded(take matrices: List<List<F64>>, grid: Grid) -> List<Term> {
  columns = grid.half_columns
  (coarsest, smoothed) = (matrices.size - 2, matrices.size - 1)
  var terms = List<Term>()
  for entries in take matrices { terms.push(Term { entries, band: columns }) }
  for term in [smoothed] + List.filled_by(coarsest, level => level) {
    level = if term == smoothed { 0 } else { term }
    spread = (0.5 * grid.patch_length() / grid.patch_width()).ldexp(level)
    band = spread.ceil().to_int_clamped(2, max(columns, 2))
    terms[term].band = band
    for i in band..columns {
      for k in i * (i + 1) / 2..i * (i + 1) / 2 + i - band {
        terms[level + 1].entries[k] += replace(edit terms[term].entries[k], 0.0)
      }
    }
  }

  terms
}

// Returns none if the grid is so odd that its influence can't be factored, or so much wider than
// it's long that factoring would cost more than it saved.
pub fn for_influence(influence: Influence) -> Preconditioner? {
  grid = influence.grid
  columns = grid.half_columns
  if columns > max(4 * grid.rows, 128) { return none }
  levels = pyramid.levels_for(grid.rows)
  terms = banded(try fitted_terms(influence, levels.size), grid)
  level_response =
    List.filled_by(columns, i => terms.sum(term => math.sum(term.entries[i * (i + 1) / 2..][..=i])))
  (own_row, next_row) = (influence.own_row, influence.next_row)
  Preconditioner {
    levels,
    outward: Factor(levels, terms, columns, is_outward: true),
    inward: Factor(levels, terms, columns, is_outward: false),
    level_response,
    end_row: try triangle_for(own_row),
    reflected_end_row: try triangle_for(
      List.filled_by(own_row.size, i => own_row[i] + next_row[i])
    ),
  }
}

// How many vectors a column needs for all of its levels.
pub fn Preconditioner.pyramid_size(self) -> Size { @levels[@levels.size - 1].end() }

// The pyramid treats each end of the roller as a mirror, which makes it too soft there. Returns the
// pressures to add to an end row, to raise its touching patches by `deflections`.
pub fn Preconditioner.end_correction(self, deflections: [F64]) -> List<F64> {
  (alone, reflected) = (@end_row.solve(deflections), @reflected_end_row.solve(deflections))
  List.filled_by(alone.size, i => alone[i] - reflected[i])
}

// Replaces `size` vectors in each of a block's columns. They start at `to`, and the first source at
// `from`.
inline fn weigh_group<size>(
  weights: [[F32; block]],
  edit pyramids: [Singles],
  pitch: Size,
  from: Size,
  to: Size,
) {
  var sums = [singles_of(0.0); block * size], at = from
  for each in weights {
    values = pyramids[at..][..size]
    for i in 0..block {
      for v in 0..size {
        sums[i * size + v] = values[v].mul_add(singles_of(each[i]), sums[i * size + v])
      }
    }

    at += pitch
  }

  for i in 0..block {
    edit out = pyramids[to + i * pitch..][..size]
    for v in 0..size { out[v] = sums[i * size + v] }
  }
}

// Starts a product. `pyramids` has whole blocks of columns, `pitch` vectors apart, and the first
// `reach` have their first two levels. This leaves the coarser levels' share of the product in the
// second level.
pub simd fn Factor.start(self, edit pyramids: [Singles], pitch: Size, reach: Size) {
  pyramid.coarsen(@levels, edit pyramids, pitch, reach)
  blocks = reach.ceil_div(block)
  for i, stencils in @stencils {
    level = @levels[i + 1]
    for turn in 0..blocks {
      // In this order, no block replaces a column that a later one takes from.
      number = if @is_outward { blocks - 1 - turn } else { turn }
      stencil = stencils[number]
      weights = stencil.weights.first_items(reach - stencil.first)
      (from, to) = (stencil.first * pitch + level.start, number * block * pitch + level.start)
      match level.vectors {
        1 => weigh_group<1>(weights, edit pyramids, pitch, from, to)
        2 => weigh_group<2>(weights, edit pyramids, pitch, from, to)
        else => for at in 0..level.vectors by group {
          weigh_group<group>(weights, edit pyramids, pitch, from + at, to + at)
        }
      }
    }
  }

  pyramid.refine(@levels, edit pyramids, pitch, reach)
}

// Finishes one column of the product, into `out`, which needs the room of a first level.
pub simd fn Factor.finish(
  self,
  column: Size,
  edit pyramids: [Singles],
  pitch: Size,
  reach: Size,
  edit out: [Singles],
) {
  (first, second) = (@levels[0], @levels[1])
  pyramid.double(edit pyramids[column * pitch + second.start..], second.rows, edit out, adds: false)
  taps = @taps[column].first_items(if @is_outward { reach } else { reach - column })
  unused = Tap { column, plain: 0.0, smoothed: 0.0 }
  for at in 0..taps.size by 3 {
    three = [taps[at], taps.get(at + 1) else unused, taps.get(at + 2) else unused]
    pyramid.add_weighted(three, pyramids, pitch, edit out[..first.vectors])
  }
}
