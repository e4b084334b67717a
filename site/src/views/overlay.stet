// What floats over the poster for a moment, and is no part of it.
import ../geometry/point { Point }
import ../poster/sheet
import ../river/stroke
import ../state/hand
import ../state/session

// A lake counts as new for long enough that its ripple can play out.
const ripple_years = 30

pub view Overlay() {
  <svg
    class="overlay"
    viewBox="{-sheet.map_left} {-sheet.map_top} {sheet.width} {sheet.height}"
    aria-hidden="true"
  >
    <Ripples/>
    if hand.sketch.size > 1 { <Sketch drawn={hand.sketch}/> }
    if hand.tool.is_brush() and hand.place is some(meters) {
      place = meters / sheet.meters_a_pixel
      <circle
        class="brush"
        cx={place.x}
        cy={place.y}
        r={F64(hand.brush_radius) / sheet.meters_a_pixel}
      />
    }
  </svg>
}

// A ring spreads from each neck as it breaks.
view Ripples() {
  for i, lake in session.survey.river().lakes key i {
    if session.survey.year - lake.year < ripple_years {
      neck = sheet.place_of(lake.points[0])
      <circle class="ripple" cx={neck.x} cy={neck.y} r="45"/>
    }
  }
}

// The stroke so far, and the dotted border that it would make.
view Sketch(drawn: List<Point>) {
  <rect class="veil" width={sheet.map_width} height={sheet.map_height}/>
  if stroke.line_from(drawn) is some(line) {
    <polyline class="planned" points={coordinates(line)}/>
  }
  <polyline class="drawn" points={coordinates(drawn)}/>
}

fn coordinates(points: [Point]) -> Text {
  points.map(sheet.place_of).map(place => "{place.x},{place.y}").join(" ")
}
