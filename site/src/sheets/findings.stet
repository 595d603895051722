// The two things that the surveyor came to find out, ahead of the working.
import ../book
import ../rules/survey { Stake }
import ../spotlight { Touchable }
import ./sheet { Tag }

pub view Findings() {
  <div class="findings">
    for stake in book.survey.stakes {
      if stake.is_leaning { <Doubt stake={stake}/> }
    }
    <Priority/>
  </div>
}

view Doubt(stake: Stake) {
  if book.worked.influence(stake.id) is none { return }
  <article>
    <h2><Tag stake={stake}/> " was leaning"</h2>
    <button class="small" class.primary={stake.is_on} on.click={book.switch(stake)}>
      if stake.is_on { "Switch {stake.name} off" } else { "Switch {stake.name} on" }
    </button>
    <Effect stake={stake.id}/>
    if book.worked.misfit_mm(stake.id) is not none {
      <p>"Its misfit from the others' line is " <Touchable figure={:misfit(stake.id)}/></p>
    } else {
      <p>"It has no misfit, since the others make no line."</p>
    }
  </article>
}

view Priority() {
  first = book.worked.ranking.first() else return
  stake = book.survey.stake(first.stake) else return

  if book.worked.balance is none or first.shift_mm() == 0 { return }
  <article>
    <h2><Tag stake={stake}/> " matters most"</h2>
    <a class="button small" href="#ranking">"See ranking"</a>
    <Effect stake={stake.id}/>
  </article>
}

view Effect(stake: Int) {
  <p>
    if book.worked.influence(stake)?.without_mm is none {
      "Without it there's no answer."
    } else {
      "Without it the loss shifts by "
      <Touchable figure={:shift(stake)}/>
      " to "
      <Touchable figure={:loss_without(stake)}/>
    }
  </p>
}
