// The probes stand in a closed ring, so the last one is a neighbor of the first.

pub const probe_count = 12

// A probe's place in the ring, counted clockwise from zero.
pub type Probe = Int where 0 <= it < probe_count

pub const all_probes: List<Probe> = List.filled_by(probe_count, probe => probe)

// The name on the probe's marker post.
pub fn label(probe: Probe) -> Text { "GP{probe + 1}" }

pub fn next(probe: Probe) -> Probe {
  if probe == probe_count - 1 { 0 } else { probe + 1 }
}

pub fn previous(probe: Probe) -> Probe {
  if probe == 0 { probe_count - 1 } else { probe - 1 }
}

pub fn steps_clockwise(from: Probe, to: Probe) -> Int {
  claim 0 <= result < probe_count and (from + result) % probe_count == to

  if to >= from { to - from } else { to - from + probe_count }
}
