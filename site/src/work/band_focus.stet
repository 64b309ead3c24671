// Which band is in the close-up.
import ../rules/band { Band }
import ./figures

var chosen: Int? = none

pub fn move_to(at: Int) { @chosen = at }

pub fn reset() { @chosen = none }

// Until a band with households is chosen, it's the one that the poverty line runs through.
pub fn among(bands: [Band]) -> Int {
  if @chosen is some(at) and at < bands.size and bands[at].households > 0 { return at }

  line = figures.poverty_line else 0
  bands.find_where(it => it.households > 0 and it.most >= line)
    else bands.find_last_where(it => it.households > 0)
    else panic("a survey has households")
}
