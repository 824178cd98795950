// The part of the map that never changes: the tip, its fence and the country round it.
import ./landfill { posts, site_name }

pub const map_width = 960.0
pub const map_height = 520.0
pub const center_x = 482.0
pub const center_y = 260.0

// A smooth loop in the shape of the fence, shrunk toward the middle of the tip.
fn contour(scale: F64) -> Text {
  points = posts.map(
    post => (center_x + (post.x - center_x) * scale, center_y + (post.y - center_y) * scale)
  )
  var path = ""
  for i in 0..=points.size {
    ((x, y), (next_x, next_y)) = (points[i % points.size], points[(i + 1) % points.size])
    middle = "{(x + next_x) / 2.0} {(y + next_y) / 2.0}"
    path.add(if i == 0 { "M{middle}" } else { "Q{x} {y} {middle}" })
  }

  path
}

// The trees are laid out like the seeds of a sunflower, which spreads them evenly.
fn tree_at(index: Int) -> (F64, F64) {
  (angle, radius) = (F64(index) * 2.39996, F64(index).sqrt())
  (205.0 + angle.cos() * radius * 5.6, 215.0 + angle.sin() * radius * 13.5)
}

pub view Terrain() {
  <g aria-hidden="true">
    <rect width={map_width} height={map_height} fill="#eceddb"/>
    <path d="M720 110 960 60V250L730 260Z" fill="#f1ebd3"/>
    <path d="M730 268 960 258V470L670 420Z" fill="#e4e9d0"/>
    <path d="M0 380 270 380 420 470 400 520H0Z" fill="#e0e9d8"/>
    <path d="M330 0H620L600 55 340 45Z" fill="#f1ebd3"/>
    <path class="brook" d="M120 440C230 400 260 480 350 474S470 500 550 478 690 500 840 450"/>
    for layer in [Layer.verge, Layer.road] {
      <path
        class={layer}
        d="M140 40C300 70 420 52 540 62S700 92 830 70M655 77C700 150 716 220 712 290S660 420 612 452L590 520M502 59 498 99"
      />
    }
    for index in 0..90 {
      (x, y) = tree_at(index)
      <circle class="tree" cx={x} cy={y} r={7 + index % 4}/>
    }
    <polygon class="fence" points={posts.map(post => "{post.x},{post.y}").join(" ")}/>
    for step in 0..5 {
      <path class="contour" d={contour(0.8 - F64(step) * 0.11)}/>
    }
    <text class="site" x={center_x} y={center_y}>{site_name}</text>
    <text class="place" x={center_x} y={center_y + 18.0}>"capped in 1994"</text>
    <text class="place" x="345" y="46">"Kiln Lane"</text>
    <text class="place" transform="translate(711 369) rotate(-60)">"Orchard Road"</text>
    <text class="place" x="246" y="346">"Hag Wood"</text>
    <text class="place water" x="368" y="503">"Hollin Brook"</text>
    <FadedEdges/>
    <path class="scale" d="M640 503v5h100v-5M226 508v-22l-4 9m4-9 4 9"/>
    <text class="scale-text" x="690" y="502">"100 m"</text>
    <text class="scale-text" x="239" y="508">"N"</text>
  </g>
}

type Layer = verge | road

// The land fades into the paper at each side, which leaves margins for the notes.
view FadedEdges() {
  <linearGradient id="fade">
    <stop offset="0.14"/>
    <stop offset="0.25" stop-opacity="0"/>
    <stop offset="0.75" stop-opacity="0"/>
    <stop offset="0.86"/>
  </linearGradient>
  <rect x="-2" y="-2" width={map_width + 4.0} height={map_height + 4.0} fill="url(#fade)"/>
}
