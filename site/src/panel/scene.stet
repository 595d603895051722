// Where things go in the profile. Across the picture runs area, and not distance, so that the width
// of a band or of a stake's ground is its weight in the mean.
import ../rules/survey { Bands, Stake }

pub const width = 680.0
pub const left = 16.0
pub const right = 616.0
const head_y = 52.0

const ice_depth = 78.0
const samples = 80

// One picture of the glacier. `lettering` is how much its words are enlarged. A short panel
// flattens the glacier and the bars, so that the lettering needn't shrink, and `relief` is how much
// of their height they keep.
pub data Scene { bands: Bands, lettering: F64 = 1.0, relief: F64 = 1.0 }

pub const least_relief = 0.5

// A caption's size in the picture, before it's enlarged, and how many pixels it should come to.
const caption_size = 12.0
const readable_pixels = 10.0

fn Scene.foot_y(self) -> F64 { head_y + 270.0 * @relief }
pub fn Scene.floor_y(self) -> F64 { head_y + 308.0 * @relief }
pub fn Scene.bars_y(self) -> F64 { @floor_y() + 97.0 }
pub fn Scene.deepest_bar(self) -> F64 { 84.0 * @relief }
pub fn Scene.height(self) -> F64 { @bars_y() + @deepest_bar() + 6.0 }

// How much of its full height the sky keeps, above the floor.
pub fn Scene.sky_scale(self) -> F64 { @floor_y() / Scene { ..self, relief: 1.0 }.floor_y() }

// The most relief that leaves the picture readable in a box of this many pixels, or as wide as it.
pub fn Scene.relief_in(self, box_width: F64, box_height: F64) -> F64 {
  (flat, full) = (Scene { ..self, relief: 0.0 }.height(), Scene { ..self, relief: 1.0 }.height())
  scale = min(box_width / width, readable_pixels / (caption_size * @lettering))
  if box_height >= scale * full { return 1.0 }
  max(least_relief, (box_height / scale - flat) / (full - flat))
}

// Until the bands all have their areas, they're drawn alike.
fn Scene.widths(self) -> List<Int> {
  if @bands.weights() is some(areas) and areas.sum() > 0 { return areas }
  List.filled(@bands.areas.size, 1)
}

pub fn Scene.x_at(self, elevation: Int) -> F64 {
  rise = elevation.clamp(@bands.foot, @bands.head()) - @bands.foot
  var below = 0, whole = 0
  for i, weight in @widths() {
    below += weight * (rise - i * @bands.height).clamp(0, @bands.height)
    whole += weight * @bands.height
  }

  left + (right - left) * F64(below) / F64(whole)
}

pub fn Scene.y_at(self, elevation: Int) -> F64 {
  rise = elevation.clamp(@bands.foot, @bands.head()) - @bands.foot
  @foot_y() + (head_y - @foot_y()) * F64(rise) / F64(@bands.head() - @bands.foot)
}

pub data Span { x: F64, width: F64 }

pub fn Span.middle(self) -> F64 { @x + @width / 2.0 }

pub fn Scene.span(self, low: Int, high: Int) -> Span {
  Span { x: @x_at(low), width: @x_at(high) - @x_at(low) }
}

// The points of a line along the ice, from `depth` 0 at the surface to 1 at the bed. Nobody has
// measured the thickness, so that's only for looks.
pub fn Scene.layer(self, depth: F64) -> List<Text> {
  steps = samples.ceil_div(@bands.areas.size) * @bands.areas.size
  List.filled_by(steps + 1, step => {
    elevation = @bands.foot + (@bands.head() - @bands.foot) * step / steps
    x = @x_at(elevation)
    along = (x - left) / (right - left)
    bulge = (4.0 * along * (1.0 - along)).sqrt() * (0.62 + 0.55 * along)
    ripple = 1.0 + 0.07 * depth * (along * 17.0).sin()
    y = @y_at(elevation) + ice_depth * @relief * depth * bulge * ripple
    "{x.to_fixed(1)},{y.to_fixed(1)}"
  })
}

pub fn Scene.ice_outline(self) -> Text { (@layer(0.0) + @layer(1.0).reversed()).join(" ") }

pub fn Scene.rock_outline(self) -> Text {
  "{@layer(1.0).join(" ")} {right},{@floor_y()} {left},{@floor_y()}"
}

// The bands' edges, thinned until their labels fit.
pub fn Scene.ticks(self) -> List<Int> {
  room = (@foot_y() - head_y) / (1.4 * caption_size * @lettering)
  stride = @bands.areas.size.ceil_div(room.floor().to_int_clamped(1, 10))
  List.filled_by(@bands.areas.size / stride + 1, i => @bands.low(i * stride))
}

// A tag is placed by its middle, and a pole by its foot.
pub data TagBox { x: F64, y: F64, width: F64, height: F64 }
pub data Pole { stake: Stake, x: F64, y: F64, tag: TagBox }

const tag_height = 22.0
const tag_gap = 4.0
const ice_gap = 6.0
const pole_length = 38.0

pub fn tag_width(stake: Stake) -> F64 { 16.0 + 8.0 * F64(stake.name.char_count()) }

// Each tag goes in the sky, as near above its stake as there's room. The highest stakes have the
// least sky, so they choose first.
pub fn Scene.poles(self, uphill: [(Stake, Int)]) -> List<Pole> {
  var placed = List<Pole>()
  for (stake, elevation) in reverse uphill {
    (x, y) = (@x_at(elevation), @y_at(elevation))
    wanted = TagBox {
      x: x - if stake.is_leaning { 15.0 } else { 0.0 },
      y: y - pole_length * @lettering,
      width: tag_width(stake) * @lettering,
      height: tag_height * @lettering,
    }

    tag = @nearest_room(wanted, placed.map(it => it.tag))
    placed.push(Pole { stake, x, y, tag })
  }

  placed.reversed()
}

// The picture grows upward when its sky is full.
pub fn top(poles: [Pole]) -> F64 {
  var highest = 0.0
  for pole in poles { highest = min(highest, pole.tag.y - pole.tag.height / 2.0) }

  highest
}

// A tag that has to move goes in a row, so that a crowd packs closely.
fn Scene.nearest_room(self, wanted: TagBox, taken: [TagBox]) -> TagBox {
  if @rooms_beside(wanted, taken).has(wanted) { return wanted }
  row_height = wanted.height + tag_gap
  var y = ((wanted.y / row_height).floor() + 0.5) * row_height
  var best: TagBox? = none
  loop {
    straight_up = TagBox { ..wanted, y }
    if best is some(found) and found.strain(wanted) <= straight_up.strain(wanted) { return found }
    for room in @rooms_beside(straight_up, taken) {
      if best is some(found) and found.strain(wanted) <= room.strain(wanted) { continue }
      best = room
    }

    y -= row_height
  }
}

// To go sideways is worse than to go up, since the stake could seem to lean. To go past the top is
// worst, since the picture shrinks.
fn TagBox.strain(self, wanted: TagBox) -> F64 {
  (@y - wanted.y).abs() + 2.0 * (@x - wanted.x).abs() + 10.0 * max(0.0, -@y)
}

// The free places that a tag could slide to, at its own height.
fn Scene.rooms_beside(self, tag: TagBox, taken: [TagBox]) -> List<TagBox> {
  least = tag.width / 2.0
  most = @sky_ends(tag.y + tag.height / 2.0 + ice_gap) - ice_gap - tag.width / 2.0
  if most < least { return [] }
  level = taken.filter(it => (it.y - tag.y).abs() < tag.height + tag_gap / 2.0)
  var places: List<F64> = [tag.x]
  for other in level {
    apart = (other.width + tag.width) / 2.0 + tag_gap
    places += [other.x - apart, other.x + apart]
  }

  places
    .map(x => TagBox { ..tag, x: x.clamp(least, most) })
    .filter(
      room => level.all(it => (it.x - room.x).abs() > (it.width + room.width + tag_gap) / 2.0)
    )
}

// Where the sky meets the ice at this height, or above the glacier, the elevations' labels.
fn Scene.sky_ends(self, y: F64) -> F64 {
  whole = @bands.head() - @bands.foot
  rise = F64(whole) * (y - @foot_y()) / (head_y - @foot_y())
  @x_at(@bands.foot + rise.floor().to_int_clamped(0, whole))
}
