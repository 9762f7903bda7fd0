// Draws a whole study as one SVG sheet, with a row for each profile and a column for each load
// case. Every panel has the same scales, so that any two can be compared by eye.
import markup
import ./analysis { Outcome, Trial }
import ./pressure_map { band }
import ./ranking
import ./report
import ./study { Study }
import ./summary { Summary }

// In pixels.
const margin = 24
const header_height = 120
pub const panel_width = 384
const map_height = 72
const chart_height = 72
const column_pitch = panel_width + 32
const row_pitch = 232

const bands = 32

// From pale to dark, so that the order survives gray printing and color blindness.
const palette: List<[Int; 3]> = [
  [255, 247, 188],
  [254, 196, 79],
  [240, 112, 40],
  [196, 40, 72],
  [112, 24, 112],
  [16, 8, 48],
]

// The colors end at this multiple of the recommended profile's peak. Otherwise one bad profile's
// edge peak would leave all the good ones equally pale.
const color_headroom = 1.25

// The sheet's highest pressure, the pressure where the colors end, and its widest grid.
data Scales { pressure: F64, darkest: F64, half_width: F64 }

fn scales_of(trials: [Trial]) -> Scales {
  var pressure = 0.0, half_width = 0.0
  for trial in trials {
    for outcome in trial.outcomes {
      :converged(solved) = outcome else continue
      pressure = max(pressure, solved.peak)
      half_width = max(half_width, solved.grid.half_width)
    }
  }

  var darkest = pressure
  if ranking.recommend(trials) is some(best) and ranking.worst_case(trials[best]) is some(worst) {
    darkest = min(pressure, color_headroom * worst.peak)
  }

  Scales { pressure, darkest, half_width }
}

// `level` is a band, from 1 up.
fn color(level: Int) -> Text {
  position = (level - 1) * (palette.size - 1)
  (stop, past) = (position / (bands - 1), position % (bands - 1))
  (from, to) = (palette[stop], palette[position.ceil_div(bands - 1)])
  "#" + [0, 1, 2].map(c => (from[c] + (to[c] - from[c]) * past / (bands - 1)).hex(2)).join("")
}

// Draws one path for each band, in which a run of equal cells is one rectangle. A cell is a whole
// pixel, so that none is lost when the sheet is shown.
fn map_of(solved: Summary, scales: Scales) -> Html {
  share = solved.grid.half_width / scales.half_width
  half_height = (share * F64(map_height / 2)).round().to_int_clamped(1, map_height / 2)
  var outlines = List<Text>.filled(bands + 1, "")
  var line = List.filled(panel_width, 0.0)
  for y in 0..2 * half_height {
    solved.strips.fill_line(y, 2 * half_height, edit line)
    var x = 0
    levels = line.map(pressure => band(pressure, scales.darkest, bands))
    for run in levels.chunks_by(level => level) {
      if run[0] > 0 { outlines[run[0]].add("M{x} {y}h{run.size}v1h-{run.size}z") }
      x += run.size
    }
  }

  var paths = List<Html>()
  for level, outline in outlines {
    if not outline.is_empty() {
      paths.push("<path fill=\"{color(level)}\" d=\"{outline}\"/>")
    }
  }

  """
    <rect width="{panel_width}" height="{map_height}" fill="#e8edf2"/>
    <g transform="translate(0 {map_height / 2 - half_height})" shape-rendering="crispEdges">{paths}</g>
    """
}

// Draws the highest pressure at each position along the roller.
fn chart_of(solved: Summary, scales: Scales) -> Html {
  var outline = "M0 {chart_height}"
  var peaks = List.filled(panel_width, 0.0)
  solved.strips.fill_line(0, 1, edit peaks)
  for x, peak in peaks {
    outline.add("V{(F64(chart_height) * (1.0 - peak / scales.pressure)).to_fixed(1)}H{x + 1}")
  }

  """
    <rect width="{panel_width}" height="{chart_height}" fill="#f6f8fa"/>
    <path d="{outline}V{chart_height}z" fill="#b9cbe0" stroke="#28527a"/>
    """
}

fn panel(name: Str, outcome: Outcome, scales: Scales) -> Html {
  match outcome {
    :converged(solved) => {
      caveats = solved.caveats.map(each => ", {each.label}").join("")
      """
        <text y="-6">{name}: {solved.peak.to_fixed(0)} MPa{caveats}</text>
        {map_of(solved, scales)}
        <g transform="translate(0 {map_height + 6})">{chart_of(solved, scales)}</g>
        """
    }
    :failed(_) => """
      <text y="-6">{name}</text>
      <rect width="{panel_width}" height="{map_height + 6 + chart_height}" fill="#fbeaea"/>
      <text x="{panel_width / 2}" y="{map_height + 6}" text-anchor="middle">no convergence</text>
      """
  }
}

fn legend(length: F64, scales: Scales) -> Html {
  step = panel_width / bands
  var swatches = List<Html>()
  for i in 0..bands {
    swatches.push("<rect x=\"{i * step}\" width=\"{step}\" height=\"12\" fill=\"{color(i + 1)}\"/>")
  }

  """
    <text y="-10">Maps are {length} mm by {(2.0 * scales.half_width).to_fixed(2)} mm. Charts show the peak along the roller, from 0 to {scales.pressure.to_fixed(0)} MPa.</text>
    <g shape-rendering="crispEdges">{swatches}</g>
    <text y="26">0</text>
    <text x="{panel_width / 2}" y="26" text-anchor="middle">{(scales.darkest / 2.0).to_fixed(0)}</text>
    <text x="{panel_width}" y="26" text-anchor="end">{scales.darkest.to_fixed(0)} MPa or more</text>
    """
}

fn moved(x: Int, y: Int, content: Html) -> Html {
  "<g transform=\"translate({x} {y})\">{content}</g>\n"
}

pub fn svg(study: Study, trials: [Trial]) -> Text {
  scales = scales_of(trials)
  best = ranking.recommend(trials)
  var parts = List<Html>()
  if scales.pressure > 0.0 {
    parts.push(moved(margin, 70, legend(study.roller.length_mm, scales)))
  }

  for row, trial in trials {
    top = header_height + row * row_pitch
    title = study.profiles[row].name + if best == row { " (recommended)" } else { "" }
    parts.push(
      moved(margin, top + 16, "<text font-size=\"15\" font-weight=\"bold\">{title}</text>")
    )
    for column, outcome in trial.outcomes {
      content = panel(study.load_cases[column].name, outcome, scales)
      parts.push(moved(margin + column * column_pitch, top + 44, content))
    }
  }

  // The heading needs the room of two columns.
  width = margin + max(study.load_cases.size, 2) * column_pitch
  height = header_height + trials.size * row_pitch
  sheet: Html = """
    <svg xmlns="http://www.w3.org/2000/svg" width="{width}" height="{height}" viewBox="0 0 {width} {height}" font-family="sans-serif" font-size="12">
    <rect width="{width}" height="{height}" fill="#ffffff"/>
    <text x="{margin}" y="32" font-size="15" font-weight="bold">{report.verdict(study, trials)}</text>
    {parts}</svg>

    """
  sheet.xml()
}
