// The map of the boundary, with a note in the margin for each probe that matters.
import ./annotations { note_for, reading_text, span_after }
import ./entry { Entry, Status, nearby_meters }
import ./landfill { posts, site_name }
import ./questions { status_text }
import ./ring { Probe, all_probes, next, probe_count }
import ./round { Report }
import ./symbols { BuildingSymbol, CloudGradient, cloud_size }
import ./terrain { Terrain, center_x, center_y, map_height, map_width }
import ./urgency { hazard_at }
import ./verdict { is_closed_end }

const margin_width = 182.0

// Until a building has been paced out, it's drawn halfway to the farthest that it could be.
const unpaced_meters = nearby_meters / 2

// The point that's this far from a probe, straight out from the middle of the tip.
fn outward(probe: Probe, distance: F64) -> (F64, F64) {
  angle = bearing(probe)
  (posts[probe].x + angle.cos() * distance, posts[probe].y + angle.sin() * distance)
}

fn bearing(probe: Probe) -> F64 { (posts[probe].y - center_y).atan2(posts[probe].x - center_x) }

fn is_east(probe: Probe) -> Bool { probe < probe_count / 2 }

// Each probe has a place of its own in the margin, so notes never collide or move.
fn note_top(probe: Probe) -> F64 {
  row = if is_east(probe) { probe } else { probe_count - 1 - probe }
  14.0 + F64(row) * 84.0
}

pub view BoundaryMap(report: Report, at: Probe, on.choose: Probe) {
  <figure class="map">
    <div class="sheet">
      <div class="frame">
        <svg
          viewBox="0 0 {map_width} {map_height}"
          role="img"
          aria-label="Map of the probes round {site_name}"
        >
          <CloudGradient id="map-cloud"/>
          <Terrain/>
          for probe in all_probes { <Traces report={report} probe={probe}/> }
          for probe in all_probes {
            <Marker
              probe={probe}
              entry={report.entries[probe]}
              is_closed={is_closed_end(report, probe)}
              is_urgent={hazard_at(report, probe) is not none}
              is_current={probe == at}
              on.choose={on.choose(probe)}
            />
          }
        </svg>
      </div>
      <Notes report={report}/>
    </div>
    <Key/>
  </figure>
}

// All that's drawn under the markers.
view Traces(report: Report, probe: Probe) {
  (post, onward, entry) = (posts[probe], posts[next(probe)], report.entries[probe])

  if cloud_size(entry) is some(size) {
    <circle class="cloud" cx={post.x} cy={post.y} r={40.0 + 70.0 * size} fill="url(#map-cloud)"/>
  }
  <line
    class="span"
    data-after={probe + 1}
    data-span={span_after(report, probe)}
    x1={post.x}
    y1={post.y}
    x2={onward.x}
    y2={onward.y}
  />
  if note_for(report, probe) is not none {
    edge = if is_east(probe) { map_width - margin_width } else { margin_width }
    <line class="leader" x1={post.x} y1={post.y} x2={edge} y2={note_top(probe)}/>
  }
}

view Marker(
  probe: Probe,
  entry: Entry,
  is_closed: Bool,
  is_urgent: Bool,
  is_current: Bool,
  on.choose,
) {
  post = posts[probe]

  // The form's row of probes does the same for the keyboard.
  <g
    role="presentation"
    class="marker"
    data-probe={probe + 1}
    data-status={entry.status()}
    data-records-nothing=""
    on.click={on.choose()}
  >
    if is_closed {
      ((x1, y1), (x2, y2)) = (outward(probe, -18.0), outward(probe, 30.0))
      <line class="closure" x1={x1} y1={y1} x2={x2} y2={y2}/>
    }
    if entry.building is some(building) {
      (x, y) = outward(probe, 50.0 + 0.6 * F64(entry.distance else unpaced_meters))
      <g transform="translate({x} {y + 11.0})"><BuildingSymbol building={building}/></g>
    }
    <g transform="translate({post.x} {post.y})">
      <circle r="30" fill="transparent"/>
      if is_current { <circle class="here" r="20"/> }
      <circle class="dot" r="14"/>
      <text class="post-number" y="5">"{probe + 1}"</text>
    </g>
    if reading_text(entry) is some(reading) {
      (x, y) = outward(probe, -34.0 - 12.0 * bearing(probe).cos().abs())
      <text class="figure" x={x} y={y + 5.0}>{reading}</text>
      if is_urgent {
        // It goes on the side of the figure that's away from the post.
        <text class="urgent" x={x} y={if post.y < center_y { y + 21.0 } else { y - 12.0 }}>
          "Urgent"
        </text>
      }
    }
  </g>
}

view Notes(report: Report) {
  <ul class="notes">
    for probe in all_probes {
      note = note_for(report, probe) else continue
      <li
        class.east={is_east(probe)}
        data-status={report.status(probe)}
        style.top="{100.0 * note_top(probe) / map_height}%"
      >
        <b>{note.title}</b> " {note.text}"
      </li>
    }
  </ul>
}

view Key() {
  <figcaption>
    for status in [Status.high, :sound_low, :unchecked, :flooded, :skipped, :unread] {
      <span><i data-status={status}></i>{status_text(status)}</span>
    }
    <span><i class="band"></i>"Gas may reach here"</span>
    <span><i class="ring"></i>"You are here"</span>
    <p>"Buildings aren't placed to scale. The notes give their distances."</p>
  </figcaption>
}
