// The table of exposed lengths, as they were written down on the ice.
import icons { Icon }
import extra/data_table
import widgets/menus
import ../book
import ../rules/format
import ../rules/remarks
import ../rules/survey { Stake }
import ../spotlight
import ./scroll_frame { ScrollFrame }
import ./sheet { NumberField, Sheet, Switch, TextField }
import ./visits { VisitsButton }

pub view FieldBook() {
  // A column is named for its date, so that a length that's being typed stays with its visit.
  live visits = List.filled_by(
    book.survey.visits.size,
    i => sheet.number_column("{book.survey.visits[i]}", day_of(i)),
  )
  live columns = [sheet.name_column("Stake"), sheet.number_column("elevation", "Elevation")]
    + @visits
    + [data_table.actions_column("More", width: 48)]

  <section id="readings">
    <header>
      <h2>"Exposed lengths " <small>"in meters"</small></h2>
      <VisitsButton/>
      <button class="small" on.click={book.change(:add_stake)}>
        <Icon name={icons.plus}/>"Add a stake"
      </button>
    </header>
    <ScrollFrame hint="Scroll sideways to see all {book.survey.visits.size} visits">
      <Sheet
        label="Exposed lengths"
        rows={sheet.stake_rows(book.survey.stakes)}
        columns={@columns}
        empty="Add a stake to begin."
        cell={Cell}
      />
    </ScrollFrame>
    <div role="status">
      for stake in book.survey.stakes {
        warning = remarks.warning(book.worked, stake) else continue
        <p class="caution cluster"><Icon name={icons.triangle_alert}/>{warning}</p>
      }
    </div>
    <p class="note">
      "Leave a missed reading blank. Press " <Icon name={icons.drill}/>
      " where a stake was reset in a fresh hole, and give its new length."
    </p>
  </section>
}

fn day_of(visit: Size) -> Text { format.visit(book.survey, visit) }

view Cell(row: sheet.Row, field: Text) {
  stake = book.survey.stake(row.id) else return

  match field {
    "name" => <NameCell stake={stake}/>
    "elevation" => <NumberField
      field={:elevation(stake.id)}
      text={format.elevation(stake)}
      class="entry"
      class.lit={spotlight.lit.has(:elevation(stake.id))}
      placeholder="missing"
      aria-label="Elevation of {stake.name}"
    />
    "actions" => <StakeMenu stake={stake}/>
    else => if book.survey.visits.find_where(date => "{date}" == field) is some(visit) {
      <ReadingCell stake={stake} visit={visit}/>
    }
  }
}

view NameCell(stake: Stake) {
  <div class="cluster">
    <Switch stake={stake} label="Use {stake.name}"/>
    <TextField
      place={:stake_name(stake.id)}
      text={stake.name}
      class="tag tint-{stake.tint()}"
      class.off={not stake.is_on}
      style.width="{stake.name.char_count() + 4}ch"
      aria-label="Name of {stake.name}"
    />
    if stake.is_leaning { <em class="note">"leaning"</em> }
  </div>
}

view ReadingCell(stake: Stake, visit: Size) {
  reading = stake.readings.get(visit) else return
  name = "{stake.name} on {day_of(visit)}"

  <div class="reading">
    // Tab goes from one length to the next, so the keyboard's way to this is the stake's menu.
    <button
      class="plain drill"
      tabindex="-1"
      aria-label="Reset {name}"
      aria-pressed={reading.is_reset}
      data-tip="Reset in a fresh hole"
      on.click={book.change(:mark_reset(stake.id, visit, not reading.is_reset))}
    >
      <Icon name={icons.drill}/>
    </button>
    <NumberField
      field={:found(stake.id, visit)}
      text={reading.found?.text() else ""}
      class="entry"
      class.lit={spotlight.lit.has(:found(stake.id, visit))}
      placeholder="missing"
      aria-label={name}
    />
    if reading.shows_reset() {
      <Icon name={icons.corner_down_right}/>
      <NumberField
        field={:fresh(stake.id, visit)}
        text={reading.fresh?.text() else ""}
        class="entry"
        class.lit={spotlight.lit.has(:fresh(stake.id, visit))}
        placeholder="new"
        aria-label="{name}, after the reset"
      />
    }
  </div>
}

view StakeMenu(stake: Stake) {
  <menus.Menu class="ghost icon small" aria-label="More for {stake.name}">
    view label() { <Icon name={icons.ellipsis}/> }
    <menus.CheckboxItem
      checked={stake.is_leaning}
      on.click={book.change(:mark_leaning(stake.id, not stake.is_leaning))}
    >
      "Was leaning"
    </menus.CheckboxItem>
    for visit, reading in stake.readings key visit {
      <menus.CheckboxItem
        checked={reading.is_reset}
        on.click={book.change(:mark_reset(stake.id, visit, not reading.is_reset))}
      >
        "Was reset on {day_of(visit)}"
      </menus.CheckboxItem>
    }
    <menus.MenuItem on.click={book.change(:remove_stake(stake.id))}>
      "Remove {stake.name}"
    </menus.MenuItem>
  </menus.Menu>
}
