// The parts that all of the page's tables share.
import fields
import extra/data_table { Column, Query }
import ../book
import ../rules/entries { Field, Place }
import ../rules/survey { Stake }
import ../typing

// A row is only an id and a name. Its cells look up their own figures in the working.
pub data Row { id: Int, name: Text }
pub Row is fields.Fields

pub fn stake_rows(stakes: [Stake]) -> List<Row> {
  stakes.map(it => Row { id: it.id, name: it.name })
}

pub fn name_column(label: Str) -> Column { data_table.column("name", label, sortable: false) }

pub fn text_column(field: Str, label: Str) -> Column {
  data_table.column(field, label, cell_class: "wrap", has_data: false)
}

pub fn number_column(field: Str, label: Str) -> Column {
  data_table.column(field, label, numeric: true, has_data: false)
}

// Every row shows at once, in the order given, so that a column can be added up by eye.
pub view Sheet(
  label: Str,
  rows: List<Row>,
  columns: List<Column>,
  empty: Str,
  cell: view(Row, Text),
) {
  live table =
    data_table.table(rows, row => "{row.id}", columns, Query { page_size: max(1, rows.size) })

  <data_table.Table
    table={@table}
    label={label}
    empty={empty}
    cards={false}
    cell={cell}
    class="ledger pin-first"
  />
}

pub view Tag(stake: Stake) {
  <span class="tag tint-{stake.tint()}" class.off={not stake.is_on}>{stake.name}</span>
}

pub view Switch(stake: Stake, label: Str) {
  <input
    type="checkbox"
    role="switch"
    aria-label={label}
    checked={stake.is_on}
    on.change={book.change(:switch_stake(stake.id, checked))}
  />
}

// An entry counts at Enter, or as the field is left. One that's refused gives way to `text` again.
// That's plain text, since a narrower type would be checked here before the rules could explain.
pub view TextField(place: Place, text: Text, ...input) {
  <input
    value={typing.waiting_text(place) else text}
    on.change={typing.take_entry(place, value)}
    ...
  />
}

pub view NumberField(field: Field, text: Text, ...input) {
  <TextField place={:number(field)} text={text} inputmode="decimal" autocomplete="off" .../>
}
