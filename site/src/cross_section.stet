// A cut from the waste, out through one probe, to whatever stands beyond the fence.
import ./annotations { reading_text }
import ./captions { captions }
import ./entry { Building, Entry, Meters, nearby_meters }
import ./ring { Probe, label }
import ./soil { Borehole, Strata, cutaway_width, gravel_depth }
import ./symbols { BuildingSymbol, CloudGradient, cloud_size }

const probe_x = 500.0

pub view CrossSection(probe: Probe, entry: Entry) {
  <figure class="cross-section">
    <svg
      viewBox="0 -104 {cutaway_width} 284"
      role="img"
      aria-label="Cross-section through {label(probe)}"
    >
      <CloudGradient id="section-cloud"/>
      <Strata/>
      <Waste/>
      if cloud_size(entry) is some(size) { <Plume size={size}/> }
      <path class="fence" d="M410-3v-34m16 34v-34m16 34v-34m-36 8h40m-40 13h40"/>
      <g transform="translate({probe_x})" data-status={entry.status()}>
        <Borehole entry={entry}/>
        <text class="name" y="-28">{label(probe)}</text>
        if reading_text(entry) is some(reading) { <text class="figure" y="-52">{reading}</text> }
      </g>
      if entry.building is some(building) and building != :nothing {
        <Neighbor building={building} distance={entry.distance}/>
      }
      <Badge number={1} x={160.0}/>
      <Badge number={2} x={probe_x - 50.0}/>
      <Badge number={3} x={800.0}/>
    </svg>
    <figcaption>
      for i, caption in captions(entry) key i {
        <p><b><span class="count">"{i + 1}"</span> " {caption.title}"</b> " {caption.text}"</p>
      }
    </figcaption>
  </figure>
}

view Waste() {
  <path d="M0-88C150-96 270-70 380-1L396 12 330 50H0Z" fill="#cdb698"/>
  <path d="M0-66C140-74 250-52 342 4L288 152Q150 160 0 151Z" fill="#5e574f"/>
  for index in 0..110 {
    <rect
      class="scrap-{index % 3}"
      width={5 + index % 9}
      height={2 + index % 4}
      transform="translate({index * 83 % 277 + 6} {index * index * 11 % 163 - 34}) rotate({index * 47})"
    />
  }
  <path d="M0-88C150-96 270-70 380-1" fill="none" stroke="#8fa868" stroke-width="5"/>
}

// The arrows stop at the probe, since nothing was measured beyond it.
view Plume(size: F64) {
  <ellipse
    class="cloud"
    cx={probe_x - 90.0}
    cy={gravel_depth}
    rx={190.0 + 130.0 * size}
    ry={42.0 + 26.0 * size}
    fill="url(#section-cloud)"
  />
  for lane in 0..3 {
    <g transform="translate({probe_x - 20.0 - F64(lane % 2) * 22.0} {gravel_depth + F64(lane - 1) * 19.0})">
      <path class="stream" d="M-270-40C-230 0-180 0 0 0"/>
      <path class="arrow" d="M-8-6 2 0-8 6Z"/>
    </g>
  }
}

view Neighbor(building: Building, distance: Meters?) {
  x = probe_x + 110.0 + 5.0 * F64(distance else nearby_meters)

  <g transform="translate({x} -3) scale(2.8)"><BuildingSymbol building={building}/></g>
  if distance is some(meters) {
    <path class="measure" d="M{probe_x + 12.0} 17v10-5H{x}v-5 10"/>
    <text class="distance" x={(probe_x + x) / 2.0} y="46">"{meters} m"</text>
  }
}

view Badge(number: Int, x: F64) {
  <g class="key-number" transform="translate({x} 42)"><circle/><text>"{number}"</text></g>
}
