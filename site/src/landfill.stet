// The made-up site that the round is walked on.
import ./ring { Probe }

pub const site_name = "Hollin Pit"

pub table place(probe: Probe) -> Str {
  0  => "at the main gate"
  1  => "at the Kiln Lane corner"
  2  => "at the top of Orchard Road"
  3  => "halfway down Orchard Road"
  4  => "at the foot of Orchard Road"
  5  => "by the footbridge"
  6  => "on the brook bank"
  7  => "by the water meadow"
  8  => "below Hag Wood"
  9  => "by the woodland stile"
  10 => "at the top of Hag Wood"
  11 => "on Kiln Lane"
}
