// How the pass and the panels round a share.

// To the nearest whole number, with halves going up.
pub fn percent(part: Int, whole: Int) -> Int {
  require part >= 0 and whole > 0
  claim (2 * result - 1) * whole <= 200 * part < (2 * result + 1) * whole

  (200 * part + whole) / (2 * whole)
}
