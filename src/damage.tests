import ./sampled { Sampled }
import ./samples { bearing_on, through }

// Every test has four rows, whose centers are at -30, -10, 10 and 30.
fn damage_of(shape: Shape) -> Damage { Sampled(shape, bearing_on(:flat), 4).damage }

// Whether a flat trace is hollow, once it has a notch 20 µm long with this drop at its tip.
fn is_hollow_with(at: F64, tip_um: F64) -> Bool {
  shape = through([(-50.0, 0.0), (at - 0.01, 0.0), (at, tip_um), (at + 0.01, 0.0), (50.0, 0.0)])
  not damage_of(shape).hollows.is_empty()
}

test "a bump counts for the rows on both sides of it, and a dent for none" {
  (tip_um, height_um) = each((-3.0, 3.0), (3.0, 0.0))
  shape = through([(-40.0, 0.0), (-1.0, 0.0), (2.0, tip_um), (3.0, 0.0), (40.0, 0.0)])
  found = Sampled(shape, bearing_on(:flat), 4)
  expect found.drops == [0.0, 0.0, 0.0, 0.0]
  expect found.damage.bumps == [0.0, height_um / 1000.0, height_um / 1000.0, 0.0]
}

test "only the part of a bump that's on the roller counts" {
  shape = through([(-50.0, -90.0), (-40.0, 0.0), (38.0, 0.0), (46.0, -8.0)])
  expect damage_of(shape).bumps == [0.0, 0.0, 0.002, 0.002]
}

test "a rise into an end counts from the end row, which is on its flank" {
  shape = through([(-40.0, 0.0), (20.0, 0.0), (40.0, -4.0)])
  expect damage_of(shape).bumps == [0.0, 0.0, 0.002, 0.002]
}

test "a scratch is hollow from 0.02 µm deep, and a burr from twice as high" {
  expect is_hollow_with(3.0, each(0.021, -0.041))
  expect not is_hollow_with(3.0, each(0.019, -0.039))
}

test "a scratch or a burr is hollow right up to an end of the roller, and not beyond it" {
  (side, tip_um) = (each(-1.0, 1.0), each(-0.3, 0.3))
  expect is_hollow_with(side * 39.98, tip_um) and not is_hollow_with(side * 40.02, tip_um)
}

test "a hollow is between the rows on either side of it" {
  (at, first_row, last_row) = each((-35.0, 0, 0), (-20.0, 0, 1), (10.0, 1, 3), (35.0, 3, 3))
  expect damage_of(through([(-40.0, 0.0), (at, 20.0), (40.0, 0.0)])).hollows
    == [Hollow { first_row, last_row }]
}

test "a shape that bulges everywhere has no hollow, however sharp its corners" (slopes: List<i16>) {
  var points: List<(F64, F64)> = [(-40.0, 0.0)], drop = 0.0
  step = 80.0 / F64(slopes.size + 1)
  for i, slope in (slopes + [0]).sorted() {
    drop += F64(slope) * step
    points.push((F64(i + 1) * step - 40.0, drop))
  }

  expect damage_of(through(points)).hollows == []
}
