// Each band's loss hangs under the profile. A bar is as wide as the band's area, so the ink in it
// is what the band contributes.
import ../book
import ../rules/format
import ../spotlight { TouchableShape }
import ./scene { Scene }

pub view LossBars(layout: Scene) {
  balance = book.worked.balance else return
  bands = layout.bands
  (top, deepest) = (layout.bars_y(), layout.deepest_bar())
  caption_y = top - 28.0
  per_mm = deepest / F64(max(1, balance.coverage.bands.map(band => band.loss_mm).max() else 1))
  mean_y = top + F64(balance.loss_mm) * per_mm

  <text class="caption" x={scene.left} y={caption_y}>"Loss in each band, m w.e."</text>
  <text class="caption" x={scene.right} y={caption_y} text-anchor="end">
    "Hatched bands are estimated"
  </text>
  for i, band in balance.coverage.bands key i {
    span = layout.span(bands.low(i), bands.high(i))
    depth = F64(band.loss_mm) * per_mm
    <TouchableShape figure={:band_loss(i)} class="bar" data-band={i}>
      <rect class="water" x={span.x} y={top} width={span.width} height={depth}/>
      if band.basis != :measured {
        <rect fill="url(#hatch)" x={span.x} y={top} width={span.width} height={depth}/>
      }
      // The figure stands above its bar, where neither the hatching nor the mean can cross it.
      if span.width >= 29.0 {
        <text class.tight={span.width < 48.0} x={span.middle()} y={top - 6.0}>
          {format.from_mm(band.loss_mm)}
        </text>
      }
    </TouchableShape>
  }
  <g class="mean" style.translate="0 {mean_y}px">
    <line x1={scene.left} x2={scene.right + 4.0}/>
    <text x={scene.right + 9.0} y="4">"mean"</text>
  </g>
}
