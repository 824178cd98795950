// The soil under the whole fence, unrolled into a line.
import extra/zoomable { Zoomable }
import ./annotations { reading_text, span_after }
import ./entry { Entry }
import ./ring { Probe, label, probe_count }
import ./round { Report }
import ./soil { Borehole, Strata, cutaway_width, gravel_depth }
import ./stretch { Stretch }
import ./symbols { BuildingSymbol, CloudGradient, cloud_size }
import ./unrolling { cut_point, extent }

const column_width = 70.0

fn column_x(column: Int) -> F64 { 40.0 + F64(column) * column_width }

pub view FenceCutaway(report: Report) {
  cut = cut_point(report.stretches)
  probes = List.filled_by(probe_count + 1, column => (cut + column) % probe_count)

  <Zoomable class="viewer" label="Cutaway along the fence" data-records-nothing="">
    <svg
      class="fence-cutaway"
      viewBox="0 -104 {cutaway_width} 312"
      role="img"
      aria-label="The probes in the soil, with the readings that the report lists"
    >
      <pattern
        id="hatch"
        width="7"
        height="7"
        patternUnits="userSpaceOnUse"
        patternTransform="rotate(45)"
      >
        <rect width="2.5" height="7" fill="#ee9550"/>
      </pattern>
      <CloudGradient id="fence-cloud"/>
      <Strata/>
      for column, probe in probes[..probe_count] key column {
        <rect
          class="span"
          data-span={span_after(report, probe)}
          x={column_x(column)}
          y={gravel_depth - 28.0}
          width={column_width}
          height="56"
          fill="url(#hatch)"
        />
      }
      for column, probe in probes key column {
        <g transform="translate({column_x(column)})">
          <Column probe={probe} entry={report.entries[probe]}/>
        </g>
      }
      for stretch in report.stretches key stretch.first {
        <Bracket report={report} stretch={stretch}/>
      }
    </svg>
  </Zoomable>
}

view Column(probe: Probe, entry: Entry) {
  status = entry.status()

  <g data-probe={probe + 1} data-status={status}>
    if cloud_size(entry) is some(size) {
      <ellipse
        class="cloud"
        cy={gravel_depth}
        rx={50.0 + 40.0 * size}
        ry={36.0 + 36.0 * size}
        fill="url(#fence-cloud)"
      />
    }
    if entry.building is some(building) {
      <g transform="translate(26 -3) scale(0.85)">
        <BuildingSymbol building={building}/>
      </g>
    }
    <Borehole entry={entry}/>
    if status != :unread {
      <text class="figure" y="-32">{reading_text(entry) else status.name}</text>
    }
    <text class="name" y="200">{label(probe)}</text>
  </g>
}

view Bracket(report: Report, stretch: Stretch) {
  shown = extent(report, stretch)
  (left, right) = (column_x(shown.left.column) + 2.0, column_x(shown.right.column) - 2.0)

  <g class="bracket" class.bounded={report.is_bounded(stretch)}>
    <path class="length" d="M{left} -68H{right}"/>
    <BracketEnd x={left} facing={-1} is_closed={shown.left.is_closed}/>
    <BracketEnd x={right} facing={1} is_closed={shown.right.is_closed}/>
    <text x={(left + right) / 2.0} y="-80">{shown.caption}</text>
  </g>
}

// A closed end is a bar, and an open one is an arrow that points outward.
view BracketEnd(x: F64, facing: Int, is_closed: Bool) {
  <path
    class={if is_closed { "closed" } else { "open" }}
    transform="translate({x} -68) scale({facing} 1)"
    d={if is_closed { "M0-8V14" } else { "M-9-7 0 0-9 7" }}
  />
}
