// The dark panel, which keeps the answer and the glacier in sight beside the working.
import ../book
import ../rules/fit
import ../rules/format
import ../rules/remarks
import ../sheets/sheet { TextField }
import ../spotlight { Touchable }
import ./caption { Caption }
import ./profile { Profile }

// Any more would push the profile out of the panel.
const most_bands_named = 6

pub view Panel() {
  <aside class="panel dark" aria-label="The glacier">
    <header>
      <div class="cluster eyebrow">
        "Seasonal loss of"
        <TextField
          place={:glacier_name}
          text={book.survey.glacier}
          class="glacier"
          aria-label="Name of the glacier"
          placeholder="Name your glacier"
        />
      </div>
      if book.worked.balance is not none {
        <Answer/>
      } else {
        <NoAnswer/>
      }
    </header>
    <Profile/>
    <Caption/>
  </aside>
}

view Answer() {
  live off =
    book.worked.ranking.map(it => it.stake).filter(id => book.survey.stake(id)?.is_on == false)

  <p class="answer"><strong id="loss"><Touchable figure={:loss}/></strong> " m water equivalent"</p>
  <p id="standing" role="status">
    if @off.is_empty() {
      <Touchable figure={:volume}/>
      " million m³ of water, from "
      <Touchable figure={:total_area}/>
      " km² of ice"
    } else {
      <b><Touchable figure={:shift_from_all_on}/></b>
      " with {book.worked.names(@off.sorted())} off, from "
      <Touchable figure={:loss_all_on}/>
    }
  </p>
  <Methods/>
}

view Methods() {
  live used = book.worked.method_in_use

  <p id="method">
    "By the " <em>{format.method(@used)}</em>
    if book.worked.other_balance is not none {
      ". The {format.method(@used.other())} gives " <Touchable figure={:other_loss}/>
    } else {
      ". A line needs stakes that span {fit.least_span} m."
    }
  </p>
}

view NoAnswer() {
  live whole = book.survey.stakes.filter(it => book.worked.melt(it.id) is not none)

  <p class="answer"><strong id="loss" class="none">"No answer yet"</strong></p>
  <p id="standing" role="status">
    if remarks.missing_areas(book.survey.bands, most_bands_named) is some(request) {
      {request}
    } else if book.survey.bands.total_area() == 0 {
      "Give the bands their areas."
    } else if @whole.is_empty() {
      "At least one stake needs readings for the whole season."
    } else if @whole.all(it => not it.is_on) {
      "Every stake with a whole season is off. Switch one on."
    } else {
      "Give the stakes their elevations."
    }
  </p>
}
