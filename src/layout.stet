// Where everything goes on the sheet, in pixels. A text is placed by its baseline. The sheet and
// its columns grow until every text fits on one line.
import ./lettering
import ./palette { bands }

// The left edge of the heading, the legend, the titles and the first column.
pub const margin = 24

// From the top of the sheet.
pub const heading_y = 32
pub const legend_y = 70
const first_row_y = 120

// From the top of the legend's bar of colors.
pub const note_y = -10
pub const bar_height = 12
pub const numbers_y = 26

// From the top of a profile's row.
const title_y = 16
const panels_y = 44
const row_pitch = 232

// A panel is a map with a chart under it, and is placed by the top of the map.
pub const panel_width = 384
pub const caption_y = -6
pub const map_height = 72
const chart_gap = 6
pub const chart_y = map_height + chart_gap
pub const chart_height = 72
const column_pitch = panel_width + 32

// The least that's left clear between a text and the next, or the sheet's edge.
const text_gap = 16

// The note above the legend's bar, and the numbers under its middle and its end.
pub data Legend { note: Text, middle: Text, top: Text }

// All of the sheet's text. Each profile has a title, and a caption for each load case.
pub data Wording { heading: Text, legend: Legend, titles: List<Text>, captions: List<List<Text>> }

// `columns` has where each one starts, and `swatch_width` is that of each color in the legend.
pub data Layout { width: Int, height: Int, columns: List<Int>, swatch_width: Int }

pub fn Layout.new(wording: Wording, column_count: Size) -> Layout {
  swatch_width = wording.legend.swatch_width()
  var longest = max(lettering.width(wording.legend.note), swatch_width * bands)
  longest = max(longest, lettering.heading_width(wording.heading))
  for title in wording.titles { longest = max(longest, lettering.heading_width(title)) }

  // The sheet is at least two columns wide.
  edges = column_edges(wording.captions, column_count)
  Layout {
    width: max(edges[column_count], margin + max(2 * column_pitch, longest + text_gap)),
    height: row_y(wording.titles.size),
    columns: edges[..column_count],
    swatch_width,
  }
}

// The bar is as long as a panel, unless its numbers need more.
fn Legend.swatch_width(self) -> Int {
  needed = lettering.width(@middle) + 2 * (text_gap + lettering.width(@top))
  max(panel_width, needed).ceil_div(bands)
}

// Takes each row's captions. Returns where each column starts, and then where the last one ends. A
// column is widened until all of its captions fit.
fn column_edges(captions: [List<Text>], columns: Size) -> List<Int> {
  var edges: List<Int> = [margin]
  for column in 0..columns {
    var pitch = column_pitch
    for row in captions { pitch = max(pitch, lettering.width(row[column]) + text_gap) }
    edges.push(edges[column] + pitch)
  }

  edges
}

fn row_y(row: Size) -> Int { first_row_y + row * row_pitch }

pub fn title_y_in(row: Size) -> Int { row_y(row) + title_y }

pub fn panels_y_in(row: Size) -> Int { row_y(row) + panels_y }

test "only a column whose caption needs more room is widened, in every row" {
  captions: List<List<Text>> = [["a".repeat(50), "", ""], ["", "a".repeat(51), ""]]
  expect column_edges(captions, 3) == [24, 440, 864, 1280]
}
