// The glacier from the side, with its stakes and the ground that each one covers.
import browser
import ../book
import ../rules/survey { Stake }
import ../spotlight { TouchableShape }
import ../stake_shapes { StakeShape, StakeSwitch }
import ./loss_bars { LossBars }
import ./scene { Pole, Scene, Span }

const ribbon_height = 24.0

data Patch { stake: Stake, span: Span }

var lettering = 1.0
var relief = 1.0

live bands = book.survey.bands
live layout = Scene { bands: @bands, lettering: @lettering, relief: @relief }
live ribbon_y = @layout.floor_y() + 24.0

// A stake that's out of use keeps a patch of no width, for its neighbors to close over. A line
// gives no stake any ground.
live patches = {
  var x = scene.left
  placed = if book.worked.method_in_use == :line { [] } else { book.worked.stakes_uphill() }
  placed.map(((stake, _)) => {
    weight = book.worked.balance?.weight_of(stake.id, @bands) else 0.0
    span = Span { x, width: weight * (scene.right - scene.left) }
    x += span.width
    Patch { stake, span }
  })
}

pub view Profile() {
  live poles = @layout.poles(book.worked.stakes_uphill())
  live top = scene.top(@poles)

  // The style sheet enlarges the lettering in a narrow panel, and the tags need room for that. It
  // also says whether the picture's height is the panel's to give, or follows from its own shape.
  fn watch(picture: Element) {
    ResizeObserver(_ => {
      style = window.get_computed_style(picture)
      @lettering =
        style.get_property_value("--lettering").to_float() else panic("profile.css sets it")
      box = picture.get_bounding_client_rect()
      is_fitted = style.get_property_value("--is-fitted") == "1"
      @relief = if is_fitted { @layout.relief_in(box.width, box.height) } else { 1.0 }
    }).observe(picture)
  }

  <svg
    viewBox="0 {@top} {scene.width} {@layout.height() - @top}"
    on.mount={watch(element)}
    role="group"
    aria-label="Profile of the glacier"
  >
    <Backdrop/>
    <Ice/>
    if book.worked.method_in_use == :line { <LineSpan/> } else { <Ribbon/> }
    <LossBars layout={@layout}/>
    if @bands.total_area() is none { <Unmeasured/> }
    // The tags come last, so that no pole crosses one or takes its clicks.
    for pole in @poles key pole.stake.id { <StakePole pole={pole}/> }
    for pole in @poles key pole.stake.id { <StakeTag pole={pole}/> }
  </svg>
}

view Backdrop() {
  <linearGradient id="rock" x1="0" y1="0" x2="0" y2="1">
    <stop offset="0" stop-color="#27395c"/>
    <stop offset="1" stop-color="#27395c" stop-opacity="0"/>
  </linearGradient>
  <path
    class="ridge"
    fill="url(#rock)"
    transform="scale(1 {@layout.sky_scale()})"
    d="M16 250l44-52 22 17 58-83 30 36 24-14 52-74 36 52 26-18 30 24 66-98 34 44 22-12 58-56 44 38 24-16 30 16v308H16z"
  />
  for elevation in @layout.ticks() {
    y = @layout.y_at(elevation)
    <line class="contour" x1={scene.left} x2={scene.right + 4.0} y1={y} y2={y}/>
    <text class="caption" x={scene.right + 9.0} y={y + 4.0}>"{elevation} m"</text>
  }
  <polygon fill="url(#rock)" points={@layout.rock_outline()}/>
}

view Ice() {
  live outline = @layout.ice_outline()

  <clipPath id="ice"><polygon points={@outline}/></clipPath>
  <pattern
    id="hatch"
    width="7"
    height="7"
    patternUnits="userSpaceOnUse"
    patternTransform="rotate(-35)"
  >
    <rect width="2.5" height="7" fill="#07101f" fill-opacity="0.42"/>
  </pattern>
  <polygon class="ice" points={@outline}/>
  <g clip-path="url(#ice)">
    for patch in @patches key patch.stake.id {
      <rect
        class="patch tint-{patch.stake.tint()}"
        x={patch.span.x}
        width={patch.span.width}
        height={@layout.height()}
      />
    }
    <polyline
      class="shade"
      stroke-width={56.0 * @layout.relief}
      points={@layout.layer(1.0).join(" ")}
    />
    for line in 1..=3 {
      <polyline class="flow-line" points={@layout.layer(F64(line) / 4.0).join(" ")}/>
    }
    <EstimatedBands/>
  </g>
  <polyline class="surface" points={@layout.layer(0.0).join(" ")}/>
}

view EstimatedBands() {
  coverage = book.worked.coverage else return

  for i, band in coverage.bands key i {
    if band.basis == :measured { continue }
    span = @layout.span(@bands.low(i), @bands.high(i))
    <rect
      class="estimated"
      data-band={i}
      fill="url(#hatch)"
      x={span.x}
      width={span.width}
      height={@layout.height()}
    />
  }
}

view Ribbon() {
  if book.worked.balance is none { return }
  <text class="caption" x={scene.left} y={@ribbon_y - 8.0}>
    "Ground that each stake covers, by area"
  </text>
  for patch in @patches key patch.stake.id {
    <TouchableShape
      figure={:ground(patch.stake.id)}
      class="ribbon tint-{patch.stake.tint()}"
      data-stake={patch.stake.id}
    >
      <rect x={patch.span.x} y={@ribbon_y} width={patch.span.width} height={ribbon_height}/>
      if patch.span.width > scene.tag_width(patch.stake) - 8.0 {
        <text y={@ribbon_y + 16.5} style.translate="{patch.span.middle()}px">
          {patch.stake.name}
        </text>
      }
    </TouchableShape>
  }
}

// In the ribbon's place, this shows how much of the area lies between the line's end stakes.
view LineSpan() {
  line = book.worked.line else return
  span = @layout.span(line.lowest, line.highest)
  y = @ribbon_y + ribbon_height / 2.0

  if book.worked.balance is none { return }
  <text class="caption" x={scene.left} y={@ribbon_y - 8.0}>
    "One line for every band, dashed past its end stakes"
  </text>
  <line class="carried" x1={scene.left} x2={scene.right} y1={y} y2={y}/>
  <rect class="spanned" x={span.x} y={y - 3.0} width={span.width} height="6" rx="3"/>
}

// This stands in for the ribbon and the bars, whose widths need the total area.
view Unmeasured() {
  <text class="caption" x={scene.left} y={@ribbon_y}>
    "Bands are drawn alike until each has its area"
  </text>
  if book.worked.coverage is not none {
    <text class="caption" x={scene.left} y={@ribbon_y} dy="1.5em">
      "Hatched bands are estimated"
    </text>
  }
}

view StakePole(pole: Pole) {
  <StakeShape
    stake={pole.stake}
    class="stake shaft"
    class.unknown={is_unknown(pole.stake)}
    role="presentation"
    data-stake={pole.stake.id}
    on.click={book.switch(pole.stake)}
  >
    <line class="grip" x1={pole.x} y1={pole.y} x2={pole.tag.x} y2={pole.tag.y}/>
    <line x1={pole.x} y1={pole.y} x2={pole.tag.x} y2={pole.tag.y}/>
    <circle cx={pole.x} cy={pole.y} r="3.5"/>
  </StakeShape>
}

view StakeTag(pole: Pole) {
  Pole { stake, tag, .. } = pole

  <StakeShape stake={stake} class="stake pole" class.unknown={is_unknown(stake)}>
    <StakeSwitch stake={stake} picture="profile" class="handle">
      <rect
        x={tag.x - tag.width / 2.0}
        y={tag.y - tag.height / 2.0}
        width={tag.width}
        height={tag.height}
        rx={tag.height / 2.0}
      />
      <text x={tag.x} y={tag.y} dy="0.35em">{stake.name}</text>
    </StakeSwitch>
  </StakeShape>
}

fn is_unknown(stake: Stake) -> Bool { book.worked.melt(stake.id) is none }
