// The last step of the working, which ranks the stakes by how far the answer moves without each.
import ../book
import ../rules/ranking { Influence }
import ../spotlight { Touchable }
import ./sheet { Row, Sheet, Switch, Tag }

live largest_mm = book.worked.ranking.map(it => it.size_mm()).max() else 0

pub view RankingStep() {
  live stakes = book.worked.ranking.filter_map(it => book.survey.stake(it.stake))
  live unread = book.survey.stakes.map(it => it.id).filter(id => book.worked.melt(id) is none)
  live unplaced = book.survey.stakes.filter(it => it.elevation is none).map(it => it.id)
  live columns = [
    sheet.name_column("Stake"),
    sheet.number_column("ground", "Covers"),
    sheet.text_column("bar", "Less loss · More loss"),
    sheet.number_column("shift", "Shift, m w.e."),
    sheet.number_column("without", "Loss without it"),
    sheet.number_column("misfit", "Misfit"),
  ].filter(column => column.field != "ground" or book.worked.method_in_use == :nearest)

  <section id="ranking">
    <header><h2 data-step="4">"What the answer leans on"</h2></header>
    <p>
      "Here the mean is worked out again without each stake, with the others as you've set them. "
      "Those at the top would be missed most, so they most deserve replacing next season."
    </p>
    <Sheet
      label="Stakes by their shift"
      rows={sheet.stake_rows(@stakes)}
      columns={@columns}
      empty="There's nothing to rank yet."
      cell={Cell}
    />
    <p class="note">
      "A stake's misfit is its water less what a line through the other stakes in use gives at its "
      "elevation, in m w.e. It has none if they can't make a line. A large one is worth a second "
      "look, but never leaves the stake out."
    </p>
    if not @unread.is_empty() {
      <p class="note">
        "{book.worked.names(@unread)} can't be ranked without a whole season of readings."
      </p>
    }
    if not @unplaced.is_empty() {
      <p class="note">"{book.worked.names(@unplaced)} can't be ranked without an elevation."</p>
    }
  </section>
}

view Cell(row: Row, field: Text) {
  stake = book.survey.stake(row.id) else return
  place = book.worked.ranking.find_where(it => it.stake == row.id) else return

  match field {
    "name" => <div class="cluster">
      <b class="place">"{place + 1}"</b>
      <Switch stake={stake} label="{stake.name} in the ranking"/>
      <Tag stake={stake}/>
      if stake.is_leaning { <em class="note">"leaning"</em> }
    </div>
    "ground" => <Touchable figure={:ground(stake.id)}/>
    "bar" => <ShiftBar influence={book.worked.ranking[place]}/>
    "shift" => <Touchable figure={:shift(stake.id)}/>
    "misfit" => <Touchable figure={:misfit(stake.id)}/>
    else => <Touchable figure={:loss_without(stake.id)}/>
  }
}

view ShiftBar(influence: Influence) {
  if influence.shift_mm() is some(shift_mm) {
    reach = 50.0 * F64(shift_mm) / F64(max(1, @largest_mm))
    <svg
      viewBox="-50 0 100 10"
      preserveAspectRatio="none"
      aria-hidden="true"
      data-stake={influence.stake}
    >
      <rect class.less={shift_mm < 0} x={min(0.0, reach)} y="2" width={reach.abs()} height="6"/>
      <line y2="10"/>
    </svg>
  } else {
    <span class="caution">"No answer without it"</span>
  }
}
