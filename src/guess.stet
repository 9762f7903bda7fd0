// Where a search starts: Hertz's half ellipse of pressure in each row, with a load and a width of
// its own.
import math
import ./grid { Grid }
import ./lanes { Singles, single_lanes, singles_by, singles_of, where_above }
import ./surface { Surface }

// A row's load is a multiple of the mean, and its half-width a multiple of `even_half_width`, which
// is Hertz's for the mean load, in mm. Lanes past the last row are 0.
pub data Guess { loads: List<Singles>, half_widths: List<Singles>, even_half_width: F64 }

// Returns how far springs of equal stiffness have to be pushed, for their mean compression to be
// `mean`, and how many of them touch.
simd fn approach_of_springs(separations: [F64], closest: F64, mean: F64) -> (F64, F64) {
  total = mean * F64(separations.size)
  var approach = closest + total, touching = 1.0

  // Newton's method, from above. It needn't be exact.
  for _ in 0..12 {
    count = math.sum_of(separations, separation => if separation < approach { 1.0 } else { 0.0 })
    excess = math.sum_of(separations, separation => if separation < approach {
      approach - separation
    } else {
      0.0
    }) - total

    (approach, touching) = (approach - excess / count, count)
    if excess < 0.05 * total { break }
  }

  (approach, touching)
}

// Guesses from the shape alone, by treating each row as a spring. A spring's stiffness is a line
// contact's, which falls slowly as the contact gets longer.
pub simd fn from_surface(surface: Surface, length: F64, even_half_width: F64) -> Guess {
  separations = surface.center_line
  closest = surface.closest()
  var approach = closest, mean = 0.0, share = 1.0
  for _ in 0..2 {
    slenderness = 0.5 * length * share * share.sqrt() / even_half_width
    mean = max(slenderness.ln() + 0.5, 1.0) * even_half_width.powi(2) / (2.0 * surface.radius)
    found = approach_of_springs(separations, closest, mean)
    (approach, share) = (found.0, found.1 / F64(separations.size))
  }

  var loads = List.filled(separations.size.ceil_div(single_lanes), singles_of(0.0))
  for row, separation in separations {
    loads[row / single_lanes].at[row % single_lanes] = if separation < approach {
      F32((approach - separation) / mean)
    } else {
      0.0
    }
  }

  Guess { half_widths: loads.map(load => load.sqrt()), loads, even_half_width }
}

// Guesses from a solution on another grid: each row's sum of pressures, in any unit, and how many
// of its columns touch. A row near an end carries more than Hertz's width suggests.
pub simd fn from_rows(
  take sums: List<Singles>,
  widths: [Singles],
  grid: Grid,
  even_half_width: F64,
) -> Guess {
  var total = singles_of(0.0), loads = sums
  for sum in loads { total += sum }
  scale = F32(F64(grid.rows) / total.sum())
  column = F32(grid.patch_width() / even_half_width)
  side = F32(grid.half_columns)
  var half_widths = List.filled(loads.size, total)
  for i, edit load in loads {
    load = where_above(load, singles_of(0.0), load * scale, singles_of(0.0))
    (hertz, width) = (load.sqrt(), widths[i])
    half_widths[i] = singles_by(k => {
      (least, most) = ((width.at[k] - 0.5) * column, (width.at[k] + 0.5) * column)
      if hertz.at[k] < least {
        least
      } else if (hertz.at[k] > most) & (width.at[k] < side) {
        most
      } else {
        hertz.at[k]
      }
    })
  }

  Guess { loads, half_widths, even_half_width }
}

// Fills in a half grid's pressures, which are of the order of 1, and each row's touching columns.
pub simd fn Guess.spread(self, grid: Grid, edit pressures: [Singles], edit widths: [Singles]) {
  vectors = @loads.size
  zero = singles_of(0.0)
  var scales = List.filled(vectors, zero)
  widths.fill(zero)
  for column in 0..grid.half_columns {
    across = F32(grid.across(grid.half_columns + column) / @even_half_width)

    // A row with any load rests on its first column at least.
    least = singles_of(if column == 0 { 1e-12 } else { 0.0 })
    edit part = pressures.chunk(column, vectors)
    for i in 0..vectors {
      square = @half_widths[i].mul_add(@half_widths[i], singles_of(-across * across))
      part[i] = where_above(@loads[i], zero, where_above(square, least, square, least).sqrt(), zero)
      scales[i] += part[i]
      widths[i] = where_above(part[i], zero, widths[i] + 1.0, widths[i])
    }
  }

  for i, edit scale in scales {
    load = @loads[i] * F32(grid.half_columns)
    scale = where_above(scale, zero, singles_by(k => load.at[k] / scale.at[k]), zero)
  }

  for column in 0..grid.half_columns {
    edit part = pressures.chunk(column, vectors)
    for i in 0..vectors { part[i] *= scales[i] }
  }
}
