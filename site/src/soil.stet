// The ground that both cutaways are cut from, and a probe standing in it.
import ./entry { Entry }

pub const cutaway_width = 960.0

// Depths are measured from the surface, which both cutaways put at y = 0.
pub const gravel_depth = 105.0

pub view Strata() {
  <g aria-hidden="true">
    <rect width={cutaway_width} height="180" fill="#cdb698"/>
    <path d="M0 62q120-10 240 0t240 0 240 0 240 0V180H0Z" fill="#f0e2bd"/>
    for index in 0..260 {
      <circle
        cx={index * 157 % 956 + 2}
        cy={72 + index * index * 7 % 71}
        r={0.8 + F64(index % 3) * 0.6}
        fill="#cdb987"
      />
    }
    <path d="M0 150q160 10 320 0t320 0 320 0V180H0Z" fill="#b5aea3"/>
    <rect width={cutaway_width} height="11" fill="#8a7052"/>
    <rect y="-3" width={cutaway_width} height="5" fill="#8fa868"/>
    <text class="stratum" x="952" y="40">"Clay"</text>
    <text class="stratum" x="952" y="109">"Gravel"</text>
    <text class="stratum" x="952" y="172">"Bedrock"</text>
  </g>
}

// The pipe is slotted where it passes through the gravel, which is where gas or water gets in.
pub view Borehole(entry: Entry) {
  <g
    class="borehole"
    data-status={entry.status()}
    data-water={entry.water}
    data-ground={entry.ground}
  >
    match entry.ground {
      none => {}
      some(:healthy) => <path class="grass" d="M-22-2l-3-7m5 7v-9m2 9 3-7"/>
      some(:dead_grass) => {
        <rect x="-32" y="-3" width="64" height="5" fill="#d9b24a"/>
        <path class="grass dead" d="M-22-2q0-8-7-4m10 4q0-9 7-4"/>
      }
      some(:cracked) => <path class="crack" d="M-22-3l4 9-5 7 4 11M20-3l-4 8 6 7-3 9"/>
    }
    <rect class="pipe" x="-6" y="-14" width="12" height="152" rx="2"/>
    if entry.water == :flooded { <rect class="water" x="-5" y="34" width="10" height="103"/> }
    <path class="slots" d="M0 78V134"/>
    <rect class="cover" x="-10" y="-20" width="20" height="9" rx="2"/>
  </g>
}
