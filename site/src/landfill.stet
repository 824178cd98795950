// The made-up site that the round is walked on.
import ./ring { Probe, next, probe_count }
import ./stretch { Stretch }

pub const site_name = "Hollin Pit"

// A probe's marker post, in meters east and south of the map's corner.
pub data Post { x: F64, y: F64, place: Text }

pub const posts: [Post; probe_count] = [
  Post { x: 530.0, y: 96.0, place: "at the main gate" },
  Post { x: 618.0, y: 118.0, place: "at the Kiln Lane corner" },
  Post { x: 668.0, y: 196.0, place: "at the top of Orchard Road" },
  Post { x: 676.0, y: 288.0, place: "halfway down Orchard Road" },
  Post { x: 632.0, y: 372.0, place: "at the foot of Orchard Road" },
  Post { x: 546.0, y: 416.0, place: "by the footbridge" },
  Post { x: 448.0, y: 424.0, place: "on the brook bank" },
  Post { x: 356.0, y: 396.0, place: "by the water meadow" },
  Post { x: 296.0, y: 324.0, place: "below Hag Wood" },
  Post { x: 288.0, y: 230.0, place: "by the woodland stile" },
  Post { x: 338.0, y: 146.0, place: "at the top of Hag Wood" },
  Post { x: 432.0, y: 104.0, place: "on Kiln Lane" },
]

pub fn place(probe: Probe) -> Text { posts[probe].place }

// The length of fence from this probe to the next one clockwise.
fn meters_to_next(probe: Probe) -> F64 {
  (from, to) = (posts[probe], posts[next(probe)])
  (to.x - from.x).hypot(to.y - from.y)
}

// The length of fence from one end of a stretch to the other, to the nearest ten meters.
pub fn fence_meters(stretch: Stretch) -> Int {
  meters = meters_to_next(stretch.before()) + stretch.probes().sum(meters_to_next)
  10 * ((meters / 10.0).round().to_int() else panic("a fence has a finite length"))
}
