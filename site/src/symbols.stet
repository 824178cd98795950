// The small pictures that the map and the cutaways share.
import ./entry { Building, Entry }

// How large to draw a probe's cloud of gas, from 0 to 1. Only a high probe has one. The scale is
// logarithmic, so that 2% and 5% can be told apart while 100% still fits.
pub fn cloud_size(entry: Entry) -> F64? {
  if entry.status() != :high { return none }
  (1.0 + F64(try entry.highest())).ln() / 101.0.ln()
}

// What a cloud is filled with. The whole page shares its ids, so each drawing gives it its own.
pub view CloudGradient(id: Literal) {
  <radialGradient id={id}>
    <stop offset="0.15" stop-opacity="0.7"/>
    <stop offset="1" stop-opacity="0"/>
  </radialGradient>
}

// A building's front, standing on the origin.
pub view BuildingSymbol(building: Building) {
  <g class="building" data-building={building}>
    match building {
      :nothing => {}
      :home => {
        <path d="M-10 0v-12h-3l13-11 6 5v-4h3v7l4 3h-3v12z"/>
        <path class="windows" d="M-7-10h4v4h-4zM2-9h4v9h-4z"/>
      }
      :school => {
        <path d="M-17 0v-14h10l4-4v-5l3-4 3 4v5l4 4h10v14z"/>
        <path
          class="windows"
          d="M-14-10h3v5h-3zM-9-10h3v5h-3zM6-10h3v5h-3zM11-10h3v5h-3zM-2-8h4v8h-4z"
        />
      }
      :workplace => {
        <path d="M-15 0v-13l8-6v6l8-6v6l8-6v-5h5v24z"/>
        <path class="windows" d="M-12-9h5v4h-5zM-4-9h5v4h-5zM5-9h5v9h-5z"/>
      }
    }
  </g>
}
