// Writes the outlines of SVG paths. A large sheet has millions of numbers in them, all small, so
// their text comes from tables.
import ./layout { chart_height, map_height, panel_width }

// A path stays within its map or its chart, so no coordinate is larger than this, in pixels.
const largest = max(panel_width, max(map_height, chart_height))

pub type Pixels = Int where 0 <= it <= largest

// Up to eight bytes of text, with the first in the lowest bits.
data Piece { bytes: u64, size: u8 }

fn piece(text: Str) -> Piece {
  var bytes: u64 = 0
  for byte in reverse text.bytes { bytes = (bytes << 8) | u64(byte) }
  Piece { bytes, size: u8(text.size) }
}

const moves = List.filled_by(largest + 1, x => piece("M{x} "))
const rights = List.filled_by(largest + 1, y => piece("{y}h"))
const downs = List.filled_by(largest + 1, width => piece("{width}v1h-"))
const closes = List.filled_by(largest + 1, width => piece("{width}z"))
const verticals = List.filled_by(10 * largest + 1, tenths => piece("V{tenths / 10}.{tenths % 10}"))
const horizontals = List.filled_by(largest + 1, x => piece("H{x}"))

// Adds `count` groups of pieces to the text. Each is stored whole, and the next overwrites its
// spare bytes.
inline fn add_pieces<n>(edit text: List<u8>, count: Size, group: fn(Size) -> [Piece; n]) {
  var at = text.size
  text.grow_by(8 * n * count, 0)
  for i in 0..count {
    for each in group(i) {
      text.store_le64(at, each.bytes)
      at += each.size
    }
  }

  text.truncate(at)
}

// A rectangle that's one pixel high.
pub data Run { x: Pixels, y: Pixels, width: Pixels }

pub fn add_runs(edit text: List<u8>, runs: [Run]) {
  add_pieces<4>(edit text, runs.size, i => {
    run = runs[i]
    [moves[run.x], rights[run.y], downs[run.width], closes[run.width]]
  })
}

// Adds a step that's one pixel wide for each height, from the left. Heights are in tenths of a
// pixel.
pub fn add_steps(edit text: List<u8>, tenths: [Int]) {
  add_pieces<2>(edit text, tenths.size, x => [verticals[tenths[x]], horizontals[x + 1]])
}

test "runs and steps read as they would if they were formatted" (
  x: Pixels,
  y: Pixels,
  width: Pixels,
) {
  var text = copy "d=".bytes
  add_runs(edit text, [Run { x, y, width }, Run { x: largest, y: 0, width: largest }])
  add_steps(edit text, [x, 10 * y])
  expect text.utf8()
    == "d=M{x} {y}h{width}v1h-{width}zM384 0h384v1h-384zV{(F64(x) / 10.0).to_fixed(1)}H1V{y}.0H2"
}
