import ./damage { Hollow, undamaged }
import ./profile { Logarithmic }

const logarithmic: Shape = :logarithmic(Logarithmic { design_load_kn: 100.0 })

// By default the profile is logarithmic, so that a little pressure on an end row isn't marked by
// itself. Every row touches, and a bump adds its height to its row's pressure.
fn caveats(
  rows: [F64],
  reach: Int = 4,
  shape: Shape = logarithmic,
  damage: Damage = undamaged,
) -> List<Caveat> {
  squeeze = Squeeze {
    separations: List.filled(rows.size, 0.0),
    approach: 0.0,
    modulus: 1.0,
    patch_length: 2.0,
  }

  peak = rows.max() else panic("there are rows")
  all_for(rows, peak, reach, Clues { shape, damage, squeeze })
}

test "a smooth contact on enough patches has no caveat" {
  expect caveats([0.5, 2.5, 3.95, 4.0, 4.0, 3.95, 2.5, 0.5]) == []
}

test "an edge peak counts at either end, even if the middle is higher" {
  expect caveats([3.0, 2.0, 3.95, 4.0, 4.0, 3.95, 2.5, 0.5]) == [:edge_peak]
  expect caveats([0.5, 2.5, 3.95, 4.0, 4.0, 3.95, 2.0, 3.0]) == [:edge_peak]
}

test "pressure whose fall slows at either end is an edge peak" {
  rows = [0.5, 2.5, 3.95, 4.0, 4.0, 3.95, 3.0, 2.5]
  expect caveats(each(rows[..], rows.reversed())) == [:edge_peak]
}

test "any pressure on an end row is an edge peak, unless the profile is logarithmic" {
  (end, expected): (F64, List<Caveat>) = each((1e-9, [:edge_peak]), (0.0, []))
  rows = [0.0, 0.5, 2.5, 3.95, 4.0, 4.0, 3.95, 3.5, 2.5, end]
  expect caveats(each(rows[..], rows.reversed()), shape: :straight) == expected
}

test "over 90% of the peak on an end row of a logarithmic profile is an edge peak" {
  (end, expected): (F64, List<Caveat>) = each((3.61, [:edge_peak]), (3.6, []))
  rows = [0.5, 2.5, 3.95, 4.0, 4.0, 3.98, 3.9, end]
  expect caveats(each(rows[..], rows.reversed())) == expected
}

test "a short or narrow contact is coarse" {
  expect caveats([0.0, 2.0, 3.95, 4.0, 4.0, 3.95, 2.5, 0.5]) == [:coarse]
  expect caveats([0.5, 2.5, 3.95, 4.0, 4.0, 3.95, 2.5, 0.5], reach: 3) == [:coarse]
  expect caveats([5.0]) == [:edge_peak, :coarse]
}

test "a peak that stands above the rows beside it is a spike" {
  expect caveats([0.5, 2.5, 4.0, 4.05, 4.0, 4.0, 2.5, 0.5]) == [:spike]
  expect caveats([0.5, 2.5, 4.0, 4.03, 4.0, 4.0, 2.5, 0.5]) == []
}

test "a row below the peak that stands above both its neighbors is a spike" {
  expect caveats([0.5, 2.5, 3.05, 3.0, 3.95, 4.0, 4.0, 3.95, 2.5, 0.5]) == [:spike]
  expect caveats([0.5, 2.5, 3.02, 3.0, 3.95, 4.0, 4.0, 3.95, 2.5, 0.5]) == []
}

test "a bump that would raise any row past the peak is a spike" {
  rows = [0.5, 2.5, 3.95, 4.0, 4.0, 3.95, 2.5, 0.5]
  at = each(0..8)
  var damage = Damage { bumps: List.filled(8, 0.0), hollows: [] }
  damage.bumps[at] = 4.05 - rows[at]
  expect caveats(rows, damage: damage) == [:spike]
  damage.bumps[at] = 4.03 - rows[at]
  expect caveats(rows, damage: damage) == []
}

test "a hollow that comes within the contact's ends is a spike" {
  rows = [0.0, 0.0, 0.5, 2.5, 3.95, 4.0, 4.0, 3.95, 2.5, 0.5, 0.0, 0.0]
  first_row = each(0..11)
  damage = Damage { bumps: [], hollows: [Hollow { first_row, last_row: first_row + 1 }] }
  found = caveats(rows, shape: :straight, damage: damage)
  expect found.has(:spike) == (1 <= first_row <= 9)
}
