// The land and water under the bus lines. It's only there to help people find their way around.
import ../city/stops

pub const width = 1020
pub const height = 720

// The water runs on past the map's edges, to fill a frame of any shape.
const river = "M 640 -600 C 540 -300 660 -120 600 -10 S 620 110 585 170 S 600 240 612 275"
  + " S 640 330 630 380 S 655 440 640 490 S 610 540 612 590"

const bay = "M -900 900 C -200 760 200 800 290 730 S 400 712 450 690 S 520 640 530 600"
  + " S 580 540 620 535 S 680 560 690 610 S 740 660 780 640 S 840 600 880 612 S 980 610 1030 590"
  + " S 1400 640 1900 560 V 1600 H -900 Z"

pub view Scenery() {
  <g class="scenery" aria-hidden="true">
    <rect class="park" x="372" y="130" width="100" height="56" rx="22"/>
    <rect class="park" x="60" y="245" width="190" height="66" rx="28"/>
    <rect class="park" x="820" y="95" width="150" height="76" rx="30"/>
    <rect class="park" x="340" y="562" width="84" height="62" rx="26"/>
    <ellipse class="water" cx="530" cy="72" rx="30" ry="20"/>
    <path class="river" d={river}/>
    <path class="water" d={bay}/>
    <text class="place" x="606" y="640">"Alder Bay"</text>
    <path class="scale" d="M 24 60 v 6 h {500.0 / F64(stops.meters_per_unit)} v -6"/>
    <text class="scale" x="24" y="54">"500 m"</text>
  </g>
}
