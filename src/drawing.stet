// Draws a whole study as one SVG sheet, with a row for each profile and a column for each load
// case. Every panel has the same scales, so that any two can be compared by eye.
import markup
import parallel
import ./outcome { Outcome, Trial }
import ./layout { chart_height, map_height, panel_width }
import ./lettering
import ./outline
import ./painting
import ./palette { bands, color, colors }
import ./ranking
import ./report
import ./study { Study }
import ./summary { Summary }

// In pixels.
const margin = 24
const header_height = 120
const column_pitch = panel_width + 32
const row_pitch = 232

// The least that's left clear between a text and the next, or the sheet's edge.
const text_gap = 16

// The colors end at this multiple of the recommended profile's highest peak. Otherwise one bad
// profile's edge peak would leave all the good ones equally pale.
const color_headroom = 1.25

// The sheet's highest pressure, the pressure where the colors end, and its widest grid.
data Scales { pressure: F64, darkest: F64, half_width: F64 }

// Unlike the worst case, this takes in the reference cases.
fn highest_peak(trial: Trial) -> F64 {
  var highest = 0.0
  for outcome in trial.outcomes {
    if outcome.summary() is some(solved) { highest = max(highest, solved.peak) }
  }

  highest
}

fn scales_of(study: Study, trials: [Trial]) -> Scales {
  var pressure = 0.0, half_width = 0.0
  for trial in trials {
    for outcome in trial.outcomes {
      solved = outcome.summary() else continue
      pressure = max(pressure, solved.peak)
      half_width = max(half_width, solved.grid.half_width)
    }
  }

  var darkest = pressure
  if ranking.recommend(study.load_cases, trials) is some(best) {
    darkest = min(pressure, color_headroom * highest_peak(trials[best]))
  }

  Scales { pressure, darkest, half_width }
}

// Draws one path for each band, in which a run of equal cells is one rectangle. A cell is a whole
// pixel, so that none is lost when the sheet is shown.
fn add_map(edit out: List<u8>, solved: Summary, scales: Scales) {
  share = solved.grid.half_width / scales.half_width
  half_height = (share * F64(map_height / 2)).round().to_int_clamped(1, map_height / 2)
  out.extend("<rect width=\"{panel_width}\" height=\"{map_height}\" fill=\"#e8edf2\"/>\n")
  out.extend(
    "<g transform=\"translate(0 {map_height / 2 - half_height})\" shape-rendering=\"crispEdges\">"
  )
  for i, runs in painting.runs_by_band(solved, half_height, scales.darkest) {
    if runs.is_empty() { continue }
    out.extend("<path fill=\"{colors[i]}\" d=\"")
    outline.add_runs(edit out, runs)
    out.extend("\"/>")
  }

  out.extend("</g>")
}

// Draws the highest pressure at each position along the roller.
simd fn add_chart(edit out: List<u8>, solved: Summary, scales: Scales) {
  var peaks = List.filled(panel_width, 0.0)
  solved.strips.fill_line(0, 1, edit peaks)
  tenths = peaks.map(
    peak => (10.0 * F64(chart_height) * (1.0 - peak / scales.pressure)).round()
      .to_int_clamped(0, 10 * chart_height)
  )
  out.extend("<rect width=\"{panel_width}\" height=\"{chart_height}\" fill=\"#f6f8fa\"/>\n")
  out.extend("<path d=\"M0 {chart_height}")
  outline.add_steps(edit out, tenths)
  out.extend("V{chart_height}z\" fill=\"#b9cbe0\" stroke=\"#28527a\"/>")
}

fn caption_of(name: Str, outcome: Outcome, is_refined: Bool) -> Text {
  var caption = copy name
  if outcome.summary() is some(solved) {
    caption.add(": {solved.peak.to_fixed(0)} MPa")
    for each in solved.caveats { caption.add(", {each.label}") }
  }

  rows = outcome.rows()
  if is_refined {
    caption.add(if rows == 1 { ", 1 row" } else { ", {rows} rows" })
  }

  if outcome is :unsettled(_, _) { caption.add(", unsettled") }
  caption
}

// Only Html is given the user's names, so that they're escaped.
fn panel(x: Int, y: Int, caption: Str, outcome: Outcome, scales: Scales) -> List<u8> {
  solved = outcome.summary() else {
    return moved(x, y, """
      <text y="-6">{caption}</text>
      <rect width="{panel_width}" height="{map_height + 6 + chart_height}" fill="#fbeaea"/>
      <text x="{panel_width / 2}" y="{map_height + 6}" text-anchor="middle">no convergence</text>
      """)
      .into_bytes()
  }

  label: Html = "<text y=\"-6\">{caption}</text>"
  var out = "<g transform=\"translate({x} {y})\">{label.xml()}\n".into_bytes()
  add_map(edit out, solved, scales)
  out.extend("\n<g transform=\"translate(0 {map_height + 6})\">")
  add_chart(edit out, solved, scales)
  out.extend("</g></g>\n")
  out
}

// Returns the legend and its width. Its bar is as long as a panel, unless its numbers need more.
fn legend(length: F64, scales: Scales) -> (Html, Int) {
  note: Text = "Maps are {length} mm by {(2.0 * scales.half_width).to_fixed(2)} mm. Charts show the peak along the roller, from 0 to {scales.pressure.to_fixed(0)} MPa."
  middle = (scales.darkest / 2.0).to_fixed(0)
  top: Text = "{scales.darkest.to_fixed(0)} MPa or more"
  needed = lettering.width(middle) + 2 * (text_gap + lettering.width(top))
  step = max(panel_width, needed).ceil_div(bands)
  bar_width = step * bands
  var swatches = List<Html>()
  for i in 0..bands {
    swatches.push("<rect x=\"{i * step}\" width=\"{step}\" height=\"12\" fill=\"{color(i + 1)}\"/>")
  }

  content: Html = """
    <text y="-10">{note}</text>
    <g shape-rendering="crispEdges">{swatches}</g>
    <text y="26">0</text>
    <text x="{bar_width / 2}" y="26" text-anchor="middle">{middle}</text>
    <text x="{bar_width}" y="26" text-anchor="end">{top}</text>
    """
  (content, max(lettering.width(note), bar_width))
}

fn moved(x: Int, y: Int, content: Html) -> Text {
  "<g transform=\"translate({x} {y})\">{content.xml()}</g>\n"
}

fn title_of(name: Str, row: Size, best: Size?) -> Text {
  claim (result == name) == (best != row)

  if best == row { "{name} (recommended)" } else { name }
}

// Takes each row's captions. Returns where each column starts, and then where the last one ends. A
// column is widened until all of its captions fit.
fn column_edges(captions: [List<Text>], columns: Size) -> List<Int> {
  var edges: List<Int> = [margin]
  for column in 0..columns {
    var pitch = column_pitch
    for row in captions { pitch = max(pitch, lettering.width(row[column]) + text_gap) }
    edges.push(edges[column] + pitch)
  }

  edges
}

// Passes the sheet to `add` a piece at a time. Each profile's panels are drawn on all cores.
pub fn svg<E>(study: Study, trials: [Trial], add: fn([u8]) fails E) {
  // Only the recommended profile is marked as such, and under its own name.
  claim before title_of(name, row, best) {
    name == study.profiles[row].name and best == ranking.recommend(study.load_cases, trials)
  }

  scales = scales_of(study, trials)
  best = ranking.recommend(study.load_cases, trials)
  verdict = report.verdict(study, trials)
  (key, key_width) = legend(study.roller.length_mm, scales)
  titles = List.filled_by(trials.size, row => title_of(study.profiles[row].name, row, best))
  captions = trials.map(trial => List.filled_by(trial.outcomes.size, column => {
    caption_of(study.load_cases[column].label(), trial.outcomes[column], study.is_refined())
  }))

  // The sheet is at least two columns wide, and grows until every text fits on one line.
  edges = column_edges(captions, study.load_cases.size)
  var longest = max(lettering.heading_width(verdict), key_width)
  for title in titles { longest = max(longest, lettering.heading_width(title)) }
  width = max(edges[study.load_cases.size], margin + max(2 * column_pitch, longest + text_gap))
  height = header_height + trials.size * row_pitch
  heading: Html =
    "<text x=\"{margin}\" y=\"32\" font-size=\"15\" font-weight=\"bold\">{verdict}</text>"
  add("""
    <svg xmlns="http://www.w3.org/2000/svg" width="{width}" height="{height}" viewBox="0 0 {width} {height}" font-family="sans-serif" font-size="12">
    <rect width="{width}" height="{height}" fill="#ffffff"/>
    {heading.xml()}

    """)
  if scales.pressure > 0.0 { add(moved(margin, 70, key)) }

  for row, trial in trials {
    top = header_height + row * row_pitch
    add(moved(margin, top + 16, "<text font-size=\"15\" font-weight=\"bold\">{titles[row]}</text>"))
    panels = parallel.filled_by(trial.outcomes.size, column => {
      panel(edges[column], top + 44, captions[row][column], trial.outcomes[column], scales)
    })

    for each in panels { add(each) }
  }

  add("</svg>\n")
}
