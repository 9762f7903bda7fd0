// Why some proposed pressures don't solve a contact.

pub table Flaw     | message: Str {
  bad_pressure     | "a pressure is negative or not a number"
  unbalanced       | "the pressure doesn't add up to the load"
  gaps             | "the surfaces still overlap, or part under pressure"
  lost_in_rounding | "the deflections are lost in rounding, beside the profile's drop and tilt"
  inconsistent     | "two ways of working out a deflection disagree"
}
