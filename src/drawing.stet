// Draws a whole study as one SVG sheet, with a row for each profile and a column for each load
// case. Every panel has the same scales, so that any two can be compared by eye.
import markup
import parallel
import ./layout {
  Layout, Legend, Wording, caption_y, chart_height, chart_y, map_height, margin, panel_width,
}
import ./lettering { heading_size, text_size }
import ./marks
import ./outcome { Outcome, Trial }
import ./outline
import ./painting
import ./palette { bands, colors }
import ./ranking
import ./report
import ./study { Study }
import ./summary { Summary }

// The colors end at this multiple of the recommended profile's highest peak. Otherwise one bad
// profile's edge peak would leave all the good ones equally pale.
const color_headroom = 1.25

// The sheet's highest pressure, the pressure where the colors end, and its widest grid.
data Scales { pressure: F64, darkest: F64, half_width: F64 }

// Unlike the worst case, this takes in the reference cases.
fn highest_peak(trial: Trial) -> F64 {
  var highest = 0.0
  for outcome in trial.outcomes {
    if outcome.summary() is some(solved) { highest = max(highest, solved.peak) }
  }

  highest
}

fn scales_of(study: Study, trials: [Trial]) -> Scales {
  var pressure = 0.0, half_width = 0.0
  for trial in trials {
    for outcome in trial.outcomes {
      solved = outcome.summary() else continue
      pressure = max(pressure, solved.peak)
      half_width = max(half_width, solved.grid.half_width)
    }
  }

  var darkest = pressure
  if ranking.recommend(study.load_cases, trials) is some(best) {
    darkest = min(pressure, color_headroom * highest_peak(trials[best]))
  }

  Scales { pressure, darkest, half_width }
}

// Draws one path for each band, in which a run of equal cells is one rectangle. A cell is a whole
// pixel, so that none is lost when the sheet is shown.
fn add_map(edit out: List<u8>, solved: Summary, scales: Scales) {
  share = solved.grid.half_width / scales.half_width
  half_height = (share * F64(map_height / 2)).round().to_int_clamped(1, map_height / 2)
  out.extend("<rect width=\"{panel_width}\" height=\"{map_height}\" fill=\"#e8edf2\"/>\n")
  out.extend(
    "<g transform=\"translate(0 {map_height / 2 - half_height})\" shape-rendering=\"crispEdges\">"
  )
  for i, runs in painting.runs_by_band(solved, half_height, scales.darkest) {
    if runs.is_empty() { continue }
    out.extend("<path fill=\"{colors[i]}\" d=\"")
    outline.add_runs(edit out, runs)
    out.extend("\"/>")
  }

  out.extend("</g>")
}

// Draws the highest pressure at each position along the roller.
simd fn add_chart(edit out: List<u8>, solved: Summary, scales: Scales) {
  var peaks = List.filled(panel_width, 0.0)
  solved.strips.fill_line(0, 1, edit peaks)
  tenths = peaks.map(
    peak => (10.0 * F64(chart_height) * (1.0 - peak / scales.pressure)).round()
      .to_int_clamped(0, 10 * chart_height)
  )
  out.extend("<rect width=\"{panel_width}\" height=\"{chart_height}\" fill=\"#f6f8fa\"/>\n")
  out.extend("<path d=\"M0 {chart_height}")
  outline.add_steps(edit out, tenths)
  out.extend("V{chart_height}z\" fill=\"#b9cbe0\" stroke=\"#28527a\"/>")
}

fn caption_of(name: Str, outcome: Outcome, is_refined: Bool) -> Text {
  var caption = copy name
  if outcome.summary() is some(solved) { caption.add(": {solved.peak.to_fixed(0)} MPa") }
  rows: Text = if outcome.rows() == 1 { "1 row" } else { "{outcome.rows()} rows" }
  for label in marks.of_case(outcome).labels(if is_refined { rows } else { none }) {
    caption.add(", {label}")
  }

  caption
}

// Starts a group, in which places are measured from this one.
fn group_at(x: Int, y: Int) -> Text { "<g transform=\"translate({x} {y})\">" }

fn moved(x: Int, y: Int, content: Html) -> Text { "{group_at(x, y)}{content.xml()}</g>\n" }

// Fills the place of a map and its chart.
fn add_failure(edit out: List<u8>) {
  notice: Html = """
    <rect width="{panel_width}" height="{chart_y + chart_height}" fill="#fbeaea"/>
    <text x="{panel_width / 2}" y="{chart_y}" text-anchor="middle">no convergence</text>
    """
  out.extend(notice.xml())
}

// Only Html is given the user's names, so that they're escaped.
fn panel(x: Int, y: Int, caption: Str, outcome: Outcome, scales: Scales) -> List<u8> {
  label: Html = "<text y=\"{caption_y}\">{caption}</text>"
  var out = "{group_at(x, y)}{label.xml()}\n".into_bytes()
  if outcome.summary() is some(solved) {
    add_map(edit out, solved, scales)
    out.extend("\n{group_at(0, chart_y)}")
    add_chart(edit out, solved, scales)
    out.extend("</g>")
  } else {
    add_failure(edit out)
  }

  out.extend("</g>\n")
  out
}

fn legend_of(length: F64, scales: Scales) -> Legend {
  Legend {
    note: "Maps are {length} mm by {(2.0 * scales.half_width).to_fixed(2)} mm. Charts show the peak along the roller, from 0 to {scales.pressure.to_fixed(0)} MPa.",
    middle: (scales.darkest / 2.0).to_fixed(0),
    top: "{scales.darkest.to_fixed(0)} MPa or more",
  }
}

fn drawn_legend(legend: Legend, swatch_width: Int) -> Html {
  bar_width = swatch_width * bands
  var swatches = List<Html>()
  for i, color in colors {
    swatches.push(
      "<rect x=\"{i * swatch_width}\" width=\"{swatch_width}\" height=\"{layout.bar_height}\" fill=\"{color}\"/>"
    )
  }

  """
    <text y="{layout.note_y}">{legend.note}</text>
    <g shape-rendering="crispEdges">{swatches}</g>
    <text y="{layout.numbers_y}">0</text>
    <text x="{bar_width / 2}" y="{layout.numbers_y}" text-anchor="middle">{legend.middle}</text>
    <text x="{bar_width}" y="{layout.numbers_y}" text-anchor="end">{legend.top}</text>
    """
}

fn title_of(name: Str, row: Size, best: Size?) -> Text {
  claim (result == name) == (best != row)

  if best == row { "{name} (recommended)" } else { name }
}

fn wording_of(study: Study, trials: [Trial], scales: Scales) -> Wording {
  best = ranking.recommend(study.load_cases, trials)
  Wording {
    heading: report.verdict(study, trials),
    legend: legend_of(study.roller.length_mm, scales),
    titles: List.filled_by(trials.size, row => title_of(study.profiles[row].name, row, best)),
    captions: trials.map(trial => List.filled_by(trial.outcomes.size, column => {
      caption_of(study.load_cases[column].label(), trial.outcomes[column], study.is_refined())
    })),
  }
}

// Passes the sheet to `add` a piece at a time. Each profile's panels are drawn on all cores.
pub fn svg<E>(study: Study, trials: [Trial], add: fn([u8]) fails E) {
  // Only the recommended profile is marked as such, and under its own name.
  claim before title_of(name, row, best) {
    name == study.profiles[row].name and best == ranking.recommend(study.load_cases, trials)
  }

  scales = scales_of(study, trials)
  wording = wording_of(study, trials, scales)
  Layout { width, height, columns, swatch_width } = Layout(wording, study.load_cases.size)
  heading: Html = "<text x=\"{margin}\" y=\"{layout.heading_y}\" font-size=\"{heading_size}\" font-weight=\"bold\">{wording.heading}</text>"
  add("""
    <svg xmlns="http://www.w3.org/2000/svg" width="{width}" height="{height}" viewBox="0 0 {width} {height}" font-family="sans-serif" font-size="{text_size}">
    <rect width="{width}" height="{height}" fill="#ffffff"/>
    {heading.xml()}

    """)
  if scales.pressure > 0.0 {
    add(moved(margin, layout.legend_y, drawn_legend(wording.legend, swatch_width)))
  }

  for row, trial in trials {
    title: Html =
      "<text font-size=\"{heading_size}\" font-weight=\"bold\">{wording.titles[row]}</text>"
    add(moved(margin, layout.title_y_in(row), title))
    y = layout.panels_y_in(row)
    panels = parallel.filled_by(trial.outcomes.size, column => {
      panel(columns[column], y, wording.captions[row][column], trial.outcomes[column], scales)
    })

    for each in panels { add(each) }
  }

  add("</svg>\n")
}
