// The dark panel, which keeps the answer and the glacier in sight beside the working.
import ../book
import ../rules/format
import ./profile { Profile }

pub view Panel() {
  <aside class="panel dark" aria-label="The glacier">
    <header>
      <p class="eyebrow">"{book.survey.glacier} · seasonal loss"</p>
      if book.worked.balance is some(balance) {
        <Answer loss_mm={balance.loss_mm}/>
      } else {
        <NoAnswer/>
      }
    </header>
    <Profile/>
  </aside>
}

view Answer(loss_mm: Int) {
  live off =
    book.survey.stakes.filter(stake => not stake.is_on and book.worked.melt(stake.id) is not none)

  <p class="answer"><strong id="loss">{format.from_mm(loss_mm)}</strong> " m water equivalent"</p>
  <p id="standing" role="status">
    if book.worked.all_on_mm is some(all_on_mm) and not @off.is_empty() {
      <b>{format.shift(loss_mm - all_on_mm)}</b>
      " with {@off.map(stake => stake.name).join(", ")} off, from {format.from_mm(all_on_mm)}"
    } else {
      volume = F64(loss_mm * book.survey.bands.total_area()) / 1_000_000.0
      "{volume.to_fixed(2)} million m³ of water, from {format.total_area(book.survey.bands)} km² of ice"
    }
  </p>
}

view NoAnswer() {
  <p class="answer"><strong id="loss" class="none">"No answer yet"</strong></p>
  <p id="standing" role="status">
    if book.survey.bands.total_area() == 0 {
      "Give the bands their areas."
    } else if book.worked.all_on_mm is none {
      "At least one stake needs readings for the whole season."
    } else {
      "Every stake with a whole season is off. Switch one on."
    }
  </p>
}
