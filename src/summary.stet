// What's kept of a contact for the ranking, the report and the sheet. A study has too many cases to
// keep every patch's pressure.
import ./caveat { Caveat, Clues }
import ./contact { Contact, Pressure }
import ./grid { Grid }
import ./pressure_map { Strips }
import ./profile { Shape }

// `load` is in N, and the lengths are in mm.
pub type Summary {
  pub readonly grid: Grid,
  pub readonly load: F64,
  // How far the two bodies have moved together.
  pub readonly approach: F64,
  pub readonly peak: Pressure,
  // How far the peak is from the middle of the roller.
  pub readonly peak_position: F64,
  // How many columns the contact reaches out from the center line, where it's widest.
  pub readonly reach: Size,
  pub readonly touching: Size,
  pub readonly clear: Size,
  pub readonly caveats: List<Caveat>,
  pub readonly terminal_map: Text,
  pub readonly strips: Strips,
  pub readonly source: ProofOnly<Contact>,
}
  claim identical(@grid, @source.grid) and identical(@load, @source.load)
  claim identical(@strips.source, @source)
  // The peak is the highest pressure on any patch.
  claim every pressure in @source.pressures { pressure <= @peak }
  claim @peak == 0.0 or any pressure in @source.pressures { pressure == @peak }
  // Every patch is counted once, as touching if it has pressure and otherwise as clear.
  claim @touching == 2 * @source.pressures.count(pressure => pressure > 0.0)
  claim @clear == 2 * @source.pressures.count(pressure => pressure == 0.0)
  claim @touching + @clear == @grid.rows * 2 * @grid.half_columns

// Any pressure on an end row is marked, or for a logarithmic profile any over 90% of the peak.
pub spec fn Summary.marks_its_ends(self, shape: Shape) -> Bool {
  limit = if shape is :logarithmic(_) { 0.9 * @peak } else { 0.0 }
  if @source.has_an_end_over(limit) { @caveats.has(:edge_peak) }
}

// `map_cells` is how many cells long the sheet's maps are, or 0 if there's no sheet.
pub fn Summary.new(solved: Contact, map_cells: Size, clues: Clues) -> Summary {
  claim identical(result.source, solved)
  claim result.marks_its_ends(clues.shape)

  grid = solved.grid
  row_peaks = solved.row_peaks(0, grid.half_columns)
  peak = solved.peak()
  reach = solved.reach()
  touching = solved.touching()
  Summary {
    grid,
    load: solved.load,
    approach: solved.approach,
    peak,
    peak_position: grid.along(row_peaks.find(peak) else panic("a grid has at least one row")),
    reach,
    touching,
    clear: grid.patch_count() - touching,
    caveats: caveat.all_for(row_peaks, peak, reach, clues),
    terminal_map: pressure_map.text(solved, peak),
    strips: Strips(solved, peak, map_cells),
    source: proof_only(solved),
  }
}

// Returns the contact's greatest width, in mm.
pub fn Summary.width(self) -> F64 { 2.0 * F64(@reach) * @grid.patch_width() }
