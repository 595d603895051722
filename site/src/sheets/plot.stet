// Loss against elevation: the bands' losses, the fitted line, and a dot for each stake.
import browser
import ../book
import ../rules/fit { Line }
import ../rules/survey { Stake }
import ../spotlight { TouchableShape }
import ../stake_shapes { StakeShape, StakeSwitch }
import ./chart { Chart, Dot }

live points = book.worked.usable
live stakes = @points.filter_map(point => book.survey.stake(point.id))

pub view Plot() {
  var width = 640.0
  live losses_mm = book.worked.coverage?.bands.map(band => band.loss_mm) else []
  live layout = chart.chart_of(@width, book.survey.bands, @points, @losses_mm)
  live dots = @layout.dots(
    List.filled_by(@points.size, i => (@points[i], Int(@stakes[i].name.char_count()))),
    book.worked.line,
  )

  fn watch(frame: Element) {
    ResizeObserver(_ => { @width = F64(frame.client_width) }).observe(frame)
  }

  <figure id="plot" class="dark" on.mount={watch(element)}>
    // At a new width it's drawn afresh, so that the dots and the line don't glide in behind the
    // axes.
    <svg
      key={@width.to_fixed(0)}
      viewBox="0 0 {@width} {chart.height}"
      height={chart.height}
      role="group"
      aria-label="Loss against elevation"
    >
      <Axes layout={@layout}/>
      <BandColumns layout={@layout}/>
      if book.worked.line is some(line) { <FittedLine layout={@layout} line={line}/> }
      for i, dot in @dots {
        if @stakes.get(i) is some(stake) { <StakeDot stake={stake} dot={dot}/> }
      }
    </svg>
    <Legend/>
  </figure>
}

view Axes(layout: Chart) {
  Chart { elevation, loss } = layout

  <g class="axis loss">
    <text class="title" x="16" y="22">"Loss, m w.e."</text>
    for mm in loss.ticks() {
      y = loss.at(mm)
      <line class.base={mm == 0} x1={elevation.from} x2={elevation.to} y1={y} y2={y}/>
      <text x={elevation.from - 10.0} y={y} dy="0.35em" text-anchor="end">
        {loss.in_meters(mm)}
      </text>
    }
  </g>
  <g class="axis elevation" text-anchor="middle">
    for meters in elevation.ticks() {
      x = elevation.at(meters)
      <line class="base" x1={x} x2={x} y1={chart.bottom} y2={chart.bottom + 5.0}/>
      <text x={x} y={chart.bottom + 20.0}>"{meters}"</text>
    }
    <text class="title" x={(elevation.from + elevation.to) / 2.0} y={chart.bottom + 40.0}>
      "Elevation, m"
    </text>
  </g>
}

view BandColumns(layout: Chart) {
  coverage = book.worked.coverage else return
  bands = book.survey.bands

  <linearGradient id="depth" x1="0" y1="0" x2="0" y2="1">
    <stop offset="0" stop-color="#2f7fd6" stop-opacity="0.6"/>
    <stop offset="1" stop-color="#2a6cb5" stop-opacity="0.16"/>
  </linearGradient>
  for i, band in coverage.bands key i {
    (from, to) = (layout.elevation.at(bands.low(i)), layout.elevation.at(bands.high(i)))
    gap = min(1.0, (to - from) / 8.0)
    (x, width, y) = (from + gap, to - from - 2.0 * gap, layout.loss.at(band.loss_mm))
    <TouchableShape figure={:band_loss(i)} class="column" data-band={i}>
      <rect class="depth" fill="url(#depth)" x={x} y={y} width={width} height={chart.bottom - y}/>
      if band.basis != :measured {
        <rect fill="url(#hatch)" x={x} y={y} width={width} height={chart.bottom - y}/>
      }
      <rect class="cap" x={x} y={y - 1.0} width={width} height="2"/>
    </TouchableShape>
  }
}

// The solid line lies over the dashed one, and is cut off at the end stakes, so the two swing as
// one.
view FittedLine(layout: Chart, line: Line) {
  across = layout.elevation
  path =
    "M{across.from} {layout.y_on(line, across.least)}L{across.to} {layout.y_on(line, across.most)}"
  (from, to) = (across.at(line.lowest), across.at(line.highest))
  (y, height) = (chart.top - 12.0, chart.bottom - chart.top + 12.0)

  <clipPath id="plotted">
    <rect x={across.from} y={y} width={across.to - across.from} height={height}/>
  </clipPath>
  <clipPath id="spanned"><rect x={from} y={y} width={to - from} height={height}/></clipPath>
  <g class="fit" class.lit={spotlight.lit.has(:gradient)}>
    <path class="dashed" clip-path="url(#plotted)" d={path}/>
    <path clip-path="url(#spanned)" d={path}/>
  </g>
}

view StakeDot(stake: Stake, dot: Dot) {
  <StakeShape stake={stake} class="dot" style.translate="{dot.x}px {dot.y}px">
    if dot.name is some(name) {
      thread = dot.thread(name)

      // A name that's off to one side is set from the end that its thread meets.
      aside = name.x - dot.x
      <rect
        class="thread"
        x="-0.5"
        y={thread.y - thread.height / 2.0 - dot.y}
        width="1"
        height={thread.height}
      />
      <text
        x={-aside.clamp(-2.0, 2.0)}
        text-anchor={if aside > 0.0 { "start" } else if aside < 0.0 { "end" } else { "middle" }}
        y={name.y - dot.y}
        dy="0.35em"
        role="presentation"
        aria-hidden="true"
        on.click={book.switch(stake)}
      >
        {stake.name}
      </text>
    }
    <StakeSwitch stake={stake} picture="plot" class="knob">
      <circle class="grip" r={dot.grip}/>
      <circle class="mark" r={dot.radius - 1.0}/>
    </StakeSwitch>
  </StakeShape>
}

view Legend() {
  <figcaption>
    if @points.is_empty() {
      <span>"A stake gets its dot once it has an elevation and a whole season."</span>
    } else {
      <span><i class="key-dot"></i>"Stake, to press on or off"</span>
    }
    if book.worked.coverage is not none {
      <span><i class="key-band"></i>"Band, hatched if estimated"</span>
    }
    if book.worked.line is not none {
      <span><i class="key-line"></i>"Line, dashed past the end stakes"</span>
    }
  </figcaption>
}
