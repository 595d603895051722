// Spells out the touched figure. It repeats the readings, which may have been scrolled away.
import icons { Icon }
import ../book
import ../rules/explain { explain }
import ../rules/survey { Stake }
import ../sheets/sheet { Tag }
import ../spotlight

pub view Caption() {
  <Hints/>
  if spotlight.subject is some(figure) and explain(book.worked, figure) is some(explanation) {
    <div class="trace active" class.pinned={spotlight.is_pinned}>
      <header>
        <h2 class="eyebrow">{explanation.title}</h2>
        if spotlight.is_pinned {
          <button class="ghost small" on.click={spotlight.clear()}>
            <Icon name={icons.pin_off}/>"Unpin"
          </button>
        }
      </header>
      <p id="sum">
        "{explanation.sum} = " <strong>{explanation.value}</strong> " {explanation.unit}"
      </p>
      <ul aria-label="Readings behind it">
        for stake in book.survey.stakes { <Readings stake={stake}/> }
      </ul>
    </div>
  } else if explain(book.worked, :loss) is some(loss) {
    <p class="reminder" aria-hidden="true">"Loss " <b>{loss.value}</b> " {loss.unit}"</p>
  }
}

view Hints() {
  <div class="trace hints">
    <p>
      <Icon name={icons.pointer}/>"Touch any underlined figure to light the readings behind it."
    </p>
    <p>
      <Icon name={icons.toggle_left}/>
      if book.worked.method_in_use == :line {
        "Press a stake to switch it off, and watch the bands follow the line."
      } else {
        "Press a stake to switch it off, and watch its neighbors stretch."
      }
    </p>
    <p>
      <Icon name={icons.move_horizontal}/>
      "Width in the profile is area, so wider ground weighs more."
    </p>
  </div>
}

view Readings(stake: Stake) {
  melt = book.worked.melt(stake.id) else return

  for i, leg in melt.legs key i {
    if spotlight.lit.has(:leg(stake.id, i)) {
      <li><Tag stake={stake}/> <span>"{leg.start} → {leg.end}"</span></li>
    }
  }
}
