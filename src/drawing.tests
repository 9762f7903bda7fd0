import ./palette { color }
import ./samples {
  refined_study_json, study_json, summary_with, unsettled_with, with_reference_case,
}

fn sheet_of(given: Study, trials: [Trial]) -> Text {
  var out = List<u8>()
  svg(given, trials, piece => out.extend(piece))
  out.into_text() else panic("a sheet is text")
}

test "a chart's steps rise with the peak, to the top of its box" {
  var out = List<u8>()
  add_chart(edit out, summary_with([0.0, 0.05, 0.1]), Scales {
    pressure: 0.1,
    darkest: 0.1,
    half_width: 1.0,
  })

  drawn = out.utf8_lossy()
  expect drawn.contains("M0 72V72.0H1V") and drawn.contains("V72.0H128V36.0H129V")
  expect drawn.contains("V36.0H256V0.0H257V") and drawn.contains("V0.0H384V72z")
}

test "a map is shaded on the sheet's scale, leaves clear patches bare, and is never too thin to see" {
  scales = Scales { pressure: 9000.0, darkest: 2000.0, half_width: 1000.0 }
  var out = List<u8>()
  add_map(edit out, summary_with([0.0, 500.0, 3000.0]), scales)
  drawn = out.utf8_lossy()
  expect drawn.count("<path") == 2 and drawn.contains("translate(0 35)")
  expect drawn.contains("<path fill=\"{color(8)}\" d=\"M128 0h128v1h-128zM128 1h128v1h-128z\"")
  expect drawn.contains("<path fill=\"{color(32)}\" d=\"M256 0h128v1h-128zM256 1h128v1h-128z\"")
}

test "a spike narrower than a pixel is drawn on both sides, and in the chart" {
  // There are two rows to a pixel and two columns to a line. The spike is in the last of each.
  var by_rows = List.filled(768 * 4, 0.0)
  (by_rows[767 * 4 + 3], by_rows[767 * 4 + 2], by_rows[766 * 4 + 3], by_rows[767 * 4]) =
    (3200.0, 50.0, 50.0, 150.0)
  solved = summary_with(by_rows, half_columns: 4)
  var out = List<u8>()
  add_map(edit out, solved, Scales { pressure: 3200.0, darkest: 3200.0, half_width: 72.0 })
  expect out.utf8_lossy().ends_with(
    "translate(0 34)\" shape-rendering=\"crispEdges\">"
      + "<path fill=\"{color(2)}\" d=\"M383 1h1v1h-1zM383 2h1v1h-1z\"/>"
      + "<path fill=\"{color(32)}\" d=\"M383 0h1v1h-1zM383 3h1v1h-1z\"/></g>"
  )

  out.clear()
  add_chart(edit out, solved, Scales { pressure: 3200.0, darkest: 3200.0, half_width: 72.0 })
  expect out.utf8_lossy().contains("V72.0H383V0.0H384V72z")
}

test "the colors end a little above the recommended profile's peak" {
  trials = [9000.0, 1000.0].map(peak => Trial { outcomes: [:accepted(summary_with([peak]))] })
  expect scales_of(study.parse(study_json), trials)
    == Scales { pressure: 9000.0, darkest: 1250.0, half_width: 1.0 }
  expect scales_of(study.parse(study_json), trials[..1]).darkest == 9000.0
}

test "the sheet has a panel for each case, marks the recommendation and escapes names" {
  given = study.parse(study_json.replace(`"log"`, `"<a> & b"`))
  low: Outcome = :accepted(summary_with([100.0]))
  high: Outcome = :accepted(summary_with([700.0]))
  sheet = sheet_of(given, [
    Trial { outcomes: [low, :failed(:wider_than_roller, rows: 32)] },
    Trial { outcomes: [low, high] },
  ])
  expect sheet.contains(">&lt;a&gt; &amp; b (recommended)<") and sheet.contains(">straight<")
  expect sheet.count("rated: 100 MPa") == 2 and sheet.count("gust: 700 MPa") == 1
  expect sheet.count(">no convergence<") == 1

  // Each is in its own profile's row and its own load case's column.
  expect sheet.contains(`translate(24 368)"><text font-size="15" font-weight="bold">&lt;a&gt;`)
  expect sheet.contains(`translate(24 164)"><text y="-6">rated: 100 MPa`)
  expect sheet.contains(`translate(440 164)"><text y="-6">gust</text>`)
  expect sheet.contains(`translate(440 396)"><text y="-6">gust: 700 MPa`)
}

test "the sheet marks the recommended profile, wherever it's listed" {
  (first, second, name) = each((100.0, 700.0, "straight"), (700.0, 100.0, "log"))
  trials = [first, second].map(peak => Trial {
    outcomes: List.filled(2, Outcome.accepted(summary_with([peak]))),
  })

  sheet = sheet_of(study.parse(study_json), trials)
  expect sheet.count("(recommended)") == 1 and sheet.contains(">{name} (recommended)<")
  expect sheet.contains(">Recommended: {name}, with a worst-case peak of 100 MPa")
}

test "a sheet of failures has no scale" {
  failed = Trial {
    outcomes: [:failed(:wider_than_roller, rows: 32), :failed(:wider_than_roller, rows: 32)],
  }

  sheet = sheet_of(study.parse(study_json), [failed, failed])
  expect sheet.count(">no convergence<") == 4 and not sheet.contains("MPa")
}

test "a refined study's captions give each case's rows, and say which are unsettled" {
  sheet = sheet_of(study.parse(refined_study_json.replace("gust", "<gust>")), [
    Trial { outcomes: [unsettled_with([100.0]), :failed(:wider_than_roller, rows: 4096)] },
    Trial { outcomes: [:accepted(summary_with([7.0, 7.0])), unsettled_with([9.0])] },
  ])
  expect sheet.contains(">rated: 100 MPa, edge peak, coarse, 1 row, unsettled<")
  expect sheet.contains(">&lt;gust&gt;, 4096 rows<")
  expect sheet.contains(">rated: 7 MPa, edge peak, coarse, 2 rows<")
  expect sheet.contains(">&lt;gust&gt;: 9 MPa, edge peak, coarse, 1 row, unsettled<")
  expect sheet.count("<path d=") == 3 and not sheet.contains("(recommended)")
  expect sheet.contains(" didn&#39;t converge or didn&#39;t settle.<")
}

test "the heading, mark and colors pass over an unsettled profile, whose peaks stay on the charts" {
  trials = [
    Trial { outcomes: List.filled(2, unsettled_with([100.0])) },
    Trial { outcomes: List.filled(2, Outcome.accepted(summary_with([1000.0]))) },
  ]

  sheet = sheet_of(study.parse(refined_study_json), trials)
  expect sheet.count("(recommended)") == 1 and sheet.contains(">log (recommended)<")
  expect sheet.contains(">Recommended: log, with a worst-case peak of 1000 MPa")
  expect scales_of(
    study.parse(study_json),
    trials + [Trial { outcomes: [unsettled_with([9000.0])] }],
  ) == Scales { pressure: 9000.0, darkest: 1250.0, half_width: 1.0 }
}

test "the same pressures are drawn in the same places, on any number of rows" {
  coarse = [0.0, 500.0, 3000.0, 0.0, 100.0]
  times = each(2, 64, 256)
  fine = coarse.flat_map(pressure => List.filled(times, pressure))
  scales = Scales { pressure: 3000.0, darkest: 3000.0, half_width: 1.0 }
  expect panel(0, 0, "", :accepted(summary_with(fine)), scales)
    == panel(0, 0, "", :accepted(summary_with(coarse)), scales)
}

test "a reference case is drawn in its own column, and marked in its captions" {
  low: Outcome = :accepted(summary_with([100.0]))
  sheet = sheet_of(study.parse(with_reference_case(study_json, "rated")), [
    Trial { outcomes: [:failed(:wider_than_roller, rows: 32), low] },
    Trial { outcomes: [:accepted(summary_with([700.0])), low] },
  ])
  expect sheet.contains(`translate(24 164)"><text y="-6">rated (reference)</text>`)
  expect sheet.contains(
    `translate(24 396)"><text y="-6">rated (reference): 700 MPa, edge peak, coarse<`
  )
  expect sheet.count(">gust: 100 MPa") == 2 and sheet.count("<path d=") == 3
}

test "the heading and mark pass over a reference case, but the scales take it in" {
  given = study.parse(with_reference_case(study_json, "gust"))
  (gust_peak, pressure, darkest) = each(
    (2000.0, 4000.0, 2500.0),
    (3600.0, 4000.0, 4000.0),
    (9000.0, 9000.0, 9000.0),
    (10.0, 4000.0, 1250.0),
  )
  trials = [[1100.0, 4000.0], [1000.0, gust_peak]].map(peaks => Trial {
    outcomes: peaks.map(peak => Outcome.accepted(summary_with([peak]))),
  })

  expect scales_of(given, trials) == Scales { pressure, darkest, half_width: 1.0 }
  sheet = sheet_of(given, trials)
  expect sheet.count("(recommended)") == 1 and sheet.contains(">log (recommended)<")
  expect sheet.contains(">Recommended: log, with a worst-case peak of 1000 MPa")
}
