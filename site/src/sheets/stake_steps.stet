// The first two steps of the working, which take one stake at a time.
import ../book
import ../rules/balance
import ../rules/format
import ../rules/remarks
import ../rules/survey { Stake }
import ../spotlight { Touchable }
import ./sheet { NumberField, Row, Sheet, Tag }

pub view LoweringStep() {
  live columns = [
    sheet.name_column("Stake"),
    sheet.text_column("legs", "Hole by hole"),
    sheet.number_column("lowering", "Lowering, m"),
  ]

  <section id="lowering">
    <header>
      <h2 data-step="1">"Surface lowering"</h2>
      <label class="cluster">
        "Reading error, cm"
        <NumberField field={:reading_error} text="{book.survey.reading_error}" class="entry"/>
      </label>
    </header>
    <p>
      "As the ice melts, more of the stake shows. In each hole, the lowering is the last length less the first. "
      "A reset starts a new hole, and the holes are added together. "
      "A length may fall short of the longest before it in its hole by up to the reading error."
    </p>
    <Sheet
      label="Surface lowering"
      rows={sheet.stake_rows(book.survey.stakes)}
      columns={@columns}
      empty="There are no stakes yet."
      cell={Cell}
    />
  </section>
}

pub view WaterStep() {
  live columns = [
    sheet.name_column("Stake"),
    sheet.number_column("lowering", "Ice, m"),
    sheet.text_column("depths", "Melted down"),
    sheet.number_column("water", "Water, m w.e."),
  ]

  <section id="water">
    <header>
      <h2 data-step="2">"Water equivalent"</h2>
      <label class="cluster">
        "Ice density, kg/m³"
        <NumberField
          field={:density}
          text="{book.survey.density}"
          class="entry"
          class.lit={spotlight.lit.has(:density)}
        />
      </label>
    </header>
    <p>
      "The surface is taken to be bare ice, so each meter of lowering is "
      "{format.from_mm(book.survey.density)} meters of water equivalent (m w.e.)."
    </p>
    <Sheet
      label="Water equivalent"
      rows={sheet.stake_rows(book.survey.stakes)}
      columns={@columns}
      empty="There are no stakes yet."
      cell={Cell}
    />
  </section>
}

view Cell(row: Row, field: Text) {
  stake = book.survey.stake(row.id) else return

  match field {
    "name" => <Tag stake={stake}/>
    "legs" => <Legs stake={stake}/>
    "lowering" => <Touchable figure={:lowering(stake.id)}/>
    "depths" => <Depths stake={stake}/>
    else => <Touchable figure={:water(stake.id)}/>
  }
}

view Legs(stake: Stake) {
  match book.worked.season(stake) {
    :unknown(fault) => <span class="caution">
      "Unknown: {remarks.fault(book.survey, stake, fault)}"
    </span>
    :known(melt) => {
      for i, leg in melt.legs key i {
        if i > 0 { " + " }
        <span class="leg">
          <Touchable figure={:leg(stake.id, i)}/>
          <span class="note">" ({leg.end} − {leg.start})"</span>
        </span>
        if leg.is_held() { <em class="note">" {balance.held_label}"</em> }
      }
      bridged = remarks.bridged_days(book.survey, stake)
      if not bridged.is_empty() {
        <em class="note">" across the gap on {format.list(bridged)}"</em>
      }
    }
  }
  if remarks.short_readings(book.survey, stake) is some(note) {
    <div class="note short"><em>{note}</em></div>
  }
}

live deepest_mm =
  10 * (book.survey.stakes.filter_map(it => book.worked.melt(it.id)?.lowering_cm).max() else 0)

// The depth of ice that went, with the depth of its water inside it.
view Depths(stake: Stake) {
  melt = book.worked.melt(stake.id) else return
  percent_per_mm = 100.0 / F64(max(1, @deepest_mm))

  <div class="depths" aria-hidden="true">
    <div class="of-ice" style.width="{F64(10 * melt.lowering_cm) * percent_per_mm}%"></div>
    <div class="of-water" style.width="{F64(melt.water_mm) * percent_per_mm}%"></div>
  </div>
}
