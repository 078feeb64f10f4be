// Where things stand on a postcard. Every card is drawn at the same size, and then scaled down to
// fit the hole that it's seen through.
import ./notes { Note }
import ./shapes { Zoom, Zooms }

pub const card_width = 1000.0
pub const card_height = 640.0
pub const street_y = 540.0

const street_left = 48.0
const street_width = 904.0
const lowest_wall = 36.0
const storey = 14.0

// A hole has the card's own proportions. Through it is the card of every `zoom`th note.
pub data Hole { key zoom: Zoom, x: F64, y: F64, scale: F64 }

pub fn holes(zooms: Zooms) -> List<Hole> {
  second = zooms.second else return [Hole { zoom: zooms.first, x: 250.0, y: 50.0, scale: 0.5 }]
  [
    Hole { zoom: zooms.first, x: 54.0, y: 116.0, scale: 0.39 },
    Hole { zoom: second, x: 466.0, y: 56.0, scale: 0.39 },
  ]
}

// The SVG transform for a camera that's on its way through the hole. At a `progress` of 1, the hole
// exactly fills the picture. It zooms about the point where the holes within holes converge.
pub fn Hole.camera(self, progress: F64) -> Text {
  growth = @scale.pow(-progress)
  shift = (1.0 - growth) / (1.0 - @scale)
  "translate({@x * shift} {@y * shift}) scale({growth})"
}

expect Hole { zoom: 3, x: 250.0, y: 50.0, scale: 0.5 }.camera(1.0)
  == "translate(-500 -100) scale(2)"

// The patch of street that belongs to one step. `eaves` is the top of its house's walls, which is
// level with the street for a rest.
pub data Lot { left: F64, width: F64, eaves: F64 }

pub fn lot(melody: [Note], step: Size) -> Lot {
  width = street_width / F64(melody.size)
  wall = if melody[step] is :pitch(degree) { lowest_wall + storey * F64(degree) } else { 0.0 }
  Lot { left: street_left + width * F64(step), width, eaves: street_y - wall }
}

pub fn Lot.middle(self) -> F64 { @left + @width / 2.0 }

pub fn Lot.ridge(self) -> F64 { @eaves - min(@width * 0.6, 20.0) }

pub fn Lot.walls(self) -> Text { "M{@left} {street_y} V{@eaves} h{@width} V{street_y} z" }

// The outline of a roof, as an SVG path. There are three styles, which `style` goes round.
pub fn Lot.roof(self, style: Int) -> Text {
  rise = @eaves - @ridge()
  outline = match style % 3 {
    0 => "l{@width / 2.0} {-rise} l{@width / 2.0} {rise}"
    1 => "l{@width * 0.2} {-rise} h{@width * 0.6} l{@width * 0.2} {rise}"
    else => "a{@width / 2.0} {rise} 0 0 1 {@width} 0"
  }

  "M{@left} {@eaves} {outline} z"
}

// All of a house's windows as one SVG path, which keeps a deep stack of cards quick to draw.
pub fn Lot.windows(self) -> Text {
  columns = (@width / 20.0).to_int_clamped(1, 8)
  rows = ((street_y - @eaves - 8.0) / 20.0).to_int_clamped(0, 8)
  pane = min(@width * 0.35, 9.0)
  var path = ""
  for column in 1..=columns {
    x = @left + @width * F64(column) / F64(columns + 1) - pane / 2.0
    for row in 0..rows {
      path.add("M{x.to_fixed(1)} {@eaves + 9.0 + 20.0 * F64(row)} h{pane} v12 h{-pane} z ")
    }
  }

  path
}
