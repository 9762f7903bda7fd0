// The colors of the sheet's maps, one for each band of pressure.

pub const bands = 32

// From pale to dark, so that the order survives gray printing and color blindness.
const stops: List<[Int; 3]> = [
  [255, 247, 188],
  [254, 196, 79],
  [240, 112, 40],
  [196, 40, 72],
  [112, 24, 112],
  [16, 8, 48],
]

// `level` is a band, from 1 up.
pub fn color(level: Int) -> Text {
  position = (level - 1) * (stops.size - 1)
  (stop, past) = (position / (bands - 1), position % (bands - 1))
  (from, to) = (stops[stop], stops[position.ceil_div(bands - 1)])
  "#" + [0, 1, 2].map(c => (from[c] + (to[c] - from[c]) * past / (bands - 1)).hex(2)).join("")
}

pub const colors = List.filled_by(bands, i => color(i + 1))

test "the colors run from the palette's first to its last, and all differ" {
  expect color(1) == "#fff7bc" and color(bands) == "#100830"
  expect Set.of(List.filled_by(bands, i => color(i + 1))).size == bands
}
