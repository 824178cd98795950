// Laying the ring out in a line. The probe where it's cut stands at both ends.
import ./entry { is_valid_low }
import ./landfill { fence_meters }
import ./ring { Probe, all_probes, probe_count, steps_clockwise }
import ./round { Report }
import ./stretch { Stretch }
import ./verdict { is_closed_end, verdict }

// The ring is cut outside every stretch if it can be, so that each is drawn in one piece.
pub fn cut_point(stretches: [Stretch]) -> Probe {
  all_probes.first_where(probe => not stretches.any(stretch => stretch.has(probe))) else 0
}

// The columns that a stretch's two ends are in.
fn end_columns(stretch: Stretch, cut: Probe) -> (Int, Int) {
  if stretch.is_whole_ring() { return (0, probe_count) }
  left = steps_clockwise(cut, stretch.before())
  (left, left + stretch.size() + 1)
}

pub data End { column: Int, is_closed: Bool }

// What the cutaway's bracket shows of a stretch.
pub data Extent { left: End, right: End, caption: Text }

pub fn extent(report: Report, stretch: Stretch) -> Extent {
  spec cut = cut_point(report.stretches)

  require report.stretches.has(stretch)
  claim result.left.is_closed == is_valid_low(report.entries[stretch.before()])
  claim result.right.is_closed == is_valid_low(report.entries[stretch.after()])
  claim if report.closes_both_ends(stretch) {
    result.caption.starts_with("Bounded")
  } else {
    result.caption == "Not bounded"
  }

  // However many stretches there are, each is in one piece, with its ends over their own probes.
  claim 0 <= result.left.column < result.right.column <= probe_count
  claim if stretch.is_whole_ring() {
    result.right.column - result.left.column == probe_count
  } else {
    (cut + result.left.column) % probe_count == stretch.before()
      and (cut + result.right.column) % probe_count == stretch.after()
  }

  (left, right) = end_columns(stretch, cut_point(report.stretches))
  length = if report.is_bounded(stretch) { ", {fence_meters(stretch)} m" } else { "" }
  Extent {
    left: End { column: left, is_closed: is_closed_end(report, stretch.before()) },
    right: End { column: right, is_closed: is_closed_end(report, stretch.after()) },
    caption: "{verdict(report, stretch)}{length}",
  }
}

test "a stretch is drawn in one piece, between the columns of its own ends" {
  stretch = Stretch { first: each(0..probe_count), last: each(0..probe_count) }
  cut = cut_point([stretch])
  (left, right) = end_columns(stretch, cut)
  expect 0 <= left < right <= probe_count
  if stretch.is_whole_ring() { return }
  expect (cut + left) % probe_count == stretch.before()
  expect (cut + right) % probe_count == stretch.after()
}
