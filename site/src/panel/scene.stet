// Where things go in the profile. Across the picture runs area, and not distance, so that the width
// of a band or of a stake's ground is its weight in the mean.
import ../rules/survey { Bands, Stake }

pub const width = 680.0
pub const height = 547.0
pub const left = 16.0
pub const right = 616.0
pub const head_y = 52.0
pub const foot_y = 322.0
pub const floor_y = 360.0

const ice_depth = 78.0
const samples = 80

// Until the bands all have their areas, they're drawn alike.
fn widths(bands: Bands) -> List<Int> {
  if bands.weights() is some(areas) and areas.sum() > 0 { return areas }
  List.filled(bands.areas.size, 1)
}

pub fn x_at(bands: Bands, elevation: Int) -> F64 {
  rise = elevation.clamp(bands.foot, bands.head()) - bands.foot
  var below = 0, whole = 0
  for i, weight in widths(bands) {
    below += weight * (rise - i * bands.height).clamp(0, bands.height)
    whole += weight * bands.height
  }

  left + (right - left) * F64(below) / F64(whole)
}

pub fn y_at(bands: Bands, elevation: Int) -> F64 {
  rise = elevation.clamp(bands.foot, bands.head()) - bands.foot
  foot_y + (head_y - foot_y) * F64(rise) / F64(bands.head() - bands.foot)
}

pub data Span { x: F64, width: F64 }

pub fn Span.middle(self) -> F64 { @x + @width / 2.0 }

pub fn span(bands: Bands, low: Int, high: Int) -> Span {
  Span { x: x_at(bands, low), width: x_at(bands, high) - x_at(bands, low) }
}

// The points of a line along the ice, from `depth` 0 at the surface to 1 at the bed. Nobody has
// measured the thickness, so that's only for looks.
pub fn layer(bands: Bands, depth: F64) -> List<Text> {
  steps = samples.ceil_div(bands.areas.size) * bands.areas.size
  List.filled_by(steps + 1, step => {
    elevation = bands.foot + (bands.head() - bands.foot) * step / steps
    x = x_at(bands, elevation)
    along = (x - left) / (right - left)
    bulge = (4.0 * along * (1.0 - along)).sqrt() * (0.62 + 0.55 * along)
    ripple = 1.0 + 0.07 * depth * (along * 17.0).sin()
    y = y_at(bands, elevation) + ice_depth * depth * bulge * ripple
    "{x.to_fixed(1)},{y.to_fixed(1)}"
  })
}

pub fn ice_outline(bands: Bands) -> Text {
  (layer(bands, 0.0) + layer(bands, 1.0).reversed()).join(" ")
}

pub fn rock_outline(bands: Bands) -> Text {
  "{layer(bands, 1.0).join(" ")} {right},{floor_y} {left},{floor_y}"
}

// The bands' edges, thinned until their labels fit.
pub fn ticks(bands: Bands) -> List<Int> {
  stride = bands.areas.size.ceil_div(10)
  List.filled_by(bands.areas.size / stride + 1, i => bands.low(i * stride))
}

pub data Pole { stake: Stake, x: F64, y: F64, length: F64 }

const tag_size = 28.0
const shortest_pole = 38.0

// Stakes that stand close together get poles of different lengths, to keep their tags apart. When
// the sky is full, a tag hangs below the surface.
pub fn poles(bands: Bands, stakes: [(Stake, Int)]) -> List<Pole> {
  var placed = List<Pole>()
  for (stake, elevation) in stakes {
    (x, y) = (x_at(bands, elevation), y_at(bands, elevation))
    var length = shortest_pole
    while placed.any(pole => pole.is_tag_near(stake, x, y - length)) {
      length += if length > 0.0 { tag_size } else { -tag_size }
      if y - length < tag_size / 2.0 { length = -tag_size }
    }

    placed.push(Pole { stake, x, y, length })
  }

  // Long poles are drawn first, so that they don't cover a shorter one's tag or take its clicks.
  placed.sorted_by(pole => -pole.length.abs())
}

pub fn tag_width(stake: Stake) -> F64 { 16.0 + 8.0 * F64(stake.name.char_count()) }

fn Pole.is_tag_near(self, other: Stake, x: F64, y: F64) -> Bool {
  room = (tag_width(@stake) + tag_width(other)) / 2.0
  (@x - x).abs() < room and (@y - @length - y).abs() < tag_size
}
