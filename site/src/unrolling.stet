// Laying the ring out in a line. The probe where it's cut stands at both ends.
import ./ring { Probe, all_probes, probe_count, steps_clockwise }
import ./stretch { Stretch }

// The ring is cut outside every stretch if it can be, so that each is drawn in one piece.
pub fn cut_point(stretches: [Stretch]) -> Probe {
  all_probes.first_where(probe => not stretches.any(stretch => stretch.has(probe))) else 0
}

// The columns that a stretch's two ends are in.
pub fn end_columns(stretch: Stretch, cut: Probe) -> (Int, Int) {
  if stretch.is_whole_ring() { return (0, probe_count) }
  left = steps_clockwise(cut, stretch.before())
  (left, left + stretch.size() + 1)
}

test "a stretch is drawn in one piece, between the columns of its own ends" {
  stretch = Stretch { first: each(0..probe_count), last: each(0..probe_count) }
  cut = cut_point([stretch])
  (left, right) = end_columns(stretch, cut)
  expect 0 <= left < right <= probe_count
  if stretch.is_whole_ring() { return }
  expect (cut + left) % probe_count == stretch.before()
  expect (cut + right) % probe_count == stretch.after()
}
