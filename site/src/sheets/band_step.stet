// The third step of the working, from each band's loss and area to the glacier's mean.
import icons { Icon }
import ../book
import ../rules/balance { BandLoss }
import ../rules/changes { End }
import ../rules/format
import ../rules/remarks
import ../rules/survey { Method }
import ../spotlight { Touchable }
import ./plot { Plot }
import ./sheet { NumberField, Row, Sheet, Tag }

const total_row = Row { id: -1, name: "Whole glacier" }

live bands = book.survey.bands

// A row's id is its elevation, so that an area that's being typed stays with its band.
live rows =
  List.filled_by(@bands.areas.size, i => Row { id: @bands.low(i), name: format.band(@bands, i) })

pub view BandStep() {
  var shows_layout = false
  live columns = [
    sheet.name_column("Band"),
    sheet.text_column(
      "cover",
      if book.worked.method_in_use == :line { "Basis" } else { "Covered by" },
    ),
    sheet.number_column("loss", "Loss, m w.e."),
    sheet.number_column("area", "Area, km²"),
    sheet.number_column("share", "Share"),
    sheet.number_column("contribution", "Contribution"),
  ]

  <section id="bands">
    <header>
      <h2 data-step="3">"Mean weighted by area"</h2>
      <button
        class="small"
        aria-expanded={@shows_layout}
        on.click={@shows_layout = not @shows_layout}
      >
        <Icon name={icons.layers}/>
        "Bands"
      </button>
    </header>
    if @shows_layout { <BandLayout/> }
    <MethodChoice/>
    <p>
      if book.worked.method_in_use == :line {
        "One straight line is fitted to the water of all the stakes in use. A band's loss is the "
        "line's value at its middle, and counts by the band's share of the area."
      } else {
        "Each stake covers the ground halfway up and down to its neighbors. A band's loss comes from the "
        "stakes that cover it, and counts by the band's share of the area."
      }
    </p>
    <Plot/>
    <div id="line-warnings" role="status">
      for warning in remarks.line_warnings(book.worked) {
        <p class="caution cluster"><Icon name={icons.triangle_alert}/>{warning}</p>
      }
    </div>
    <Sheet
      label="Elevation bands"
      rows={@rows + [total_row]}
      columns={@columns}
      empty=""
      cell={Cell}
    />
    if remarks.missing_areas(@bands, @bands.areas.size) is some(request) {
      <p class="caution cluster">
        <Icon name={icons.triangle_alert}/><BandNames text="There's no answer yet. {request}"/>
      </p>
    }
    <p class="note">
      "A band is "
      <span class="estimate">"estimated"</span>
      " if no stake in use stands in it. One that's "
      <span class="estimate beyond">"estimated, one side"</span>
      if book.worked.method_in_use == :line {
        " lies past the last stake, where the line is only carried on, so trust it least. Bare ice "
        "can't gain, so a band is "
        <span class="held">{balance.held_label}</span>
        " where the line falls below that."
      } else {
        " lies past the last stake and just repeats it, so trust it least."
      }
    </p>
  </section>
}

view MethodChoice() {
  <div class="choice">
    <div class="segmented" role="group" aria-label="Method">
      for method in Method.all {
        <button
          aria-pressed={book.survey.chosen_method == method}
          on.click={book.change(:choose_method(method))}
        >
          {method.label}
        </button>
      }
    </div>
    <p id="gradient">
      if book.worked.line is not none {
        "The line's gradient is " <b><Touchable figure={:gradient}/></b> " m w.e. per 100 m"
      } else {
        "There's no line, and so no gradient."
      }
    </p>
  </div>
}

view Cell(row: Row, field: Text) {
  match field {
    "name" => <BandNames text={row.name}/>
    else => if row == total_row {
      <TotalCell field={field}/>
    } else if @rows.find(row) is some(band) {
      <BandCell band={band} field={field}/>
    }
  }
}

// A band's name may break after its dash, but not between its number and its unit.
view BandNames(text: Str) {
  <span>
    for i, piece in text.split_text("–").list() key i {
      if piece.cut_text(" m") is (meters, some(rest)) and i > 0 {
        "–" <span class="with-unit">"{meters} m"</span> "{rest}"
      } else {
        "{piece}"
      }
    }
  </span>
}

view BandCell(band: Size, field: Str) {
  area = @bands.areas.get(band) else return

  match field {
    "cover" => <Cover band={band}/>
    "loss" => <Touchable figure={:band_loss(band)}/>
    "area" => <NumberField
      field={:area(band)}
      text={area?.text() else ""}
      class="entry"
      class.lit={spotlight.lit.has(:area(band))}
      placeholder="missing"
      aria-label="Area of {format.band(@bands, band)}"
    />
    "share" => <Touchable figure={:share(band)}/>
    else => <Touchable figure={:contribution(band)}/>
  }
}

view TotalCell(field: Str) {
  if field == "area" { <Touchable figure={:total_area}/> }
  if field == "contribution" { <Touchable figure={:loss}/> }
}

view Cover(band: Size) {
  coverage = book.worked.coverage else return
  BandLoss { basis, is_held, .. } = coverage.bands.get(band) else return

  <div class="cluster cover">
    for id in coverage.covers(band).flat_map(cover => cover.reach.stakes) {
      if book.survey.stake(id) is some(stake) { <Tag stake={stake}/> " " }
    }
    if basis != :measured {
      <span class="estimate" class.beyond={basis == :beyond}>{basis.label}</span>
    } else if book.worked.method_in_use == :line {
      <span class="note">{basis.label}</span>
    }
    if is_held { " " <span class="held">{balance.held_label}</span> }
  </div>
}

// This isn't a popover, since one that closes at a click outside would drop a number being typed.
view BandLayout() {
  <div class="layout">
    <label>
      "Foot of the glacier, m"
      <NumberField field={:foot} text="{@bands.foot}"/>
    </label>
    <label>
      "Height of each band, m"
      <NumberField field={:band_height} text="{@bands.height}"/>
    </label>
    for end in End.all {
      <div class="cluster">
        <span class="end-name">"Band at the {end.name}"</span>
        <button
          class="small"
          aria-label="Add a band at the {end.name}"
          on.click={book.change(:add_band(end))}
        >
          "Add"
        </button>
        <button
          class="small"
          aria-label="Remove the band at the {end.name}"
          on.click={book.change(:remove_band(end))}
        >
          "Remove"
        </button>
      </div>
    }
  </div>
}
