// Following high readings outward along the boundary, to find how far each may reach.
import ./entry { Status }
import ./ring { Probe, next, previous, probe_count, steps_clockwise }

pub type Statuses = [Status; probe_count]

// A run of neighboring probes, clockwise from `first` to `last`, where gas hasn't been ruled out.
// Its two ends are the probes just outside it.
pub data Stretch { first: Probe, last: Probe }

pub fn Stretch.size(self) -> Int { steps_clockwise(@first, @last) + 1 }
pub fn Stretch.is_whole_ring(self) -> Bool { @size() == probe_count }
pub fn Stretch.has(self, probe: Probe) -> Bool { steps_clockwise(@first, probe) < @size() }
pub fn Stretch.before(self) -> Probe { previous(@first) }
pub fn Stretch.after(self) -> Probe { next(@last) }

// Its probes, in clockwise order.
pub fn Stretch.probes(self) -> List<Probe> {
  claim every probe: Probe { result.has(probe) == @has(probe) }

  List.filled_by(@size(), steps => (@first + steps) % probe_count)
}

// The probes that could close it. If it takes in all but one, both ends are at that one.
pub fn Stretch.ends(self) -> List<Probe> {
  if @is_whole_ring() { return [] }
  if @before() == @after() { [@before()] } else { [@before(), @after()] }
}

// The search that found a stretch has reached its probes, and its two ends.
pub fn Stretch.reaches(self, probe: Probe) -> Bool {
  @has(probe) or probe == @before() or probe == @after()
}

pub fn Stretch.is_bounded(self, statuses: Statuses) -> Bool {
  statuses[@before()] == :sound_low and statuses[@after()] == :sound_low
}

// Whether the search outward from any high reading has reached this probe.
pub fn any_reaches(stretches: [Stretch], probe: Probe) -> Bool {
  stretches.any(stretch => stretch.reaches(probe))
}

// The other claims rest on these methods, so this ties them to plain counting round the ring.
pub proof fn a_stretch_is_an_unbroken_run(stretch: Stretch, steps: Probe) {
  claim stretch.has((stretch.first + steps) % probe_count) == (steps < stretch.size())
  claim (stretch.before() + 1) % probe_count == stretch.first
  claim (stretch.first + stretch.size()) % probe_count == stretch.after()
}

// The search goes on past any probe that can never close a stretch. It waits at one that still may.
fn is_passed(status: Status) -> Bool { status is (:high | :flooded | :skipped) }

// A stretch has a high reading in it, holds no probe that might be low, and is as long as it can
// be.
pub spec fn is_stretch(stretch: Stretch, statuses: Statuses) -> Bool {
  (any probe: Probe { stretch.has(probe) and statuses[probe] == :high })
    and (every probe: Probe {
      if stretch.has(probe) { statuses[probe] is (:high | :flooded | :skipped) }
    })
    and (stretch.is_whole_ring()
      or statuses[stretch.before()] is (:unread | :unchecked | :sound_low))
    and (stretch.is_whole_ring()
      or statuses[stretch.after()] is (:unread | :unchecked | :sound_low))
}

pub spec fn are_apart(stretches: [Stretch]) -> Bool {
  every one in stretches {
    every other in stretches {
      one == other or every probe: Probe { not (one.has(probe) and other.has(probe)) }
    }
  }
}

// A search reaches each probe in a stretch, and the two next to it. Claims go by this, and code
// by `any_reaches`.
pub spec fn is_reached(probe: Probe, stretches: [Stretch]) -> Bool {
  stretches.any(it => it.has(probe) or it.before() == probe or it.after() == probe)
}

fn stretch_around(high: Probe, statuses: Statuses) -> Stretch {
  proved require statuses[high] == :high
  claim result.has(high) and is_stretch(result, statuses)

  var stretch = Stretch { first: high, last: high }
  while not stretch.is_whole_ring() {
    if is_passed(statuses[stretch.before()]) {
      stretch.first = stretch.before()
    } else if is_passed(statuses[stretch.after()]) {
      stretch.last = stretch.after()
    } else {
      break
    }
  }

  stretch
}

pub fn find_stretches(statuses: Statuses) -> List<Stretch> {
  claim every stretch in result { is_stretch(stretch, statuses) }

  // No high reading is left out, no stretch is counted twice, and no probe is in two.
  claim every probe: Probe {
    if statuses[probe] == :high { result.any(stretch => stretch.has(probe)) }
  }

  claim every later in 0..result.size {
    every earlier in 0..later { result[earlier] != result[later] }
  }

  claim are_apart(result)

  var found = List<Stretch>()
  for probe in 0..probe_count {
    if statuses[probe] == :high and not found.any(stretch => stretch.has(probe)) {
      found.push(stretch_around(probe, statuses))
    }
  }

  found
}
