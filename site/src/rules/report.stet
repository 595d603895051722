// The working as a spreadsheet. A figure that's unknown is an empty cell, and never a zero.
import csv
import ./balance
import ./format
import ./remarks
import ./survey { Method, Stake }
import ./working { Working }

pub fn as_csv(working: Working) -> Text {
  var sheet = csv.Writer.for_people(',')
  visits = working.survey.visits
  sheet.write_row(["Glacier", working.survey.glacier])
  sheet.write_row(["Season", "{visits[0]}", "{visits[visits.size - 1]}"])
  sheet.write_row(["Ice density (kg/m³)", "{working.survey.density}"])
  sheet.write_row(["Loss (m w.e.)", meters(working.balance?.loss_mm)])
  write_methods(edit sheet, working)
  sheet.write_row(["Reading error (cm)", "{working.survey.reading_error}"])
  for warning in remarks.line_warnings(working) { sheet.write_row(["Warning", warning]) }
  write_stakes(edit sheet, working)
  write_bands(edit sheet, working)

  // Excel needs the byte-order mark to read the file as UTF-8.
  "\u{feff}{sheet.take_text()}"
}

fn meters(mm: Int?) -> Text { mm.map(format.from_mm) else "" }

fn write_methods(edit sheet: csv.Writer, working: Working) {
  used = working.method_in_use
  sheet.write_row(["Method in use", used.label])
  for method in Method.all {
    loss_mm = if method == used { working.balance?.loss_mm } else { working.other_balance?.loss_mm }
    sheet.write_row(["Loss by the {format.method(method)} (m w.e.)", meters(loss_mm)])
  }

  sheet.write_row(["Gradient (m w.e. per 100 m)", meters(working.line?.gradient_mm())])
}

fn write_stakes(edit sheet: csv.Writer, working: Working) {
  sheet.write_row(["", ""])
  sheet.write_row([
    "Stake",
    "Elevation (m)",
    "Switch",
    "Lowering (m)",
    "Water (m w.e.)",
    "Shift without it (m w.e.)",
    "Remark",
    "Misfit (m w.e.)",
  ])
  for stake in working.survey.stakes {
    melt = working.melt(stake.id)
    sheet.write_row([
      stake.name,
      format.elevation(stake),
      if stake.is_on { "on" } else { "off" },
      melt.map(it => format.from_cm(it.lowering_cm)) else "",
      meters(melt?.water_mm),
      meters(working.influence(stake.id)?.shift_mm()),
      remark(working, stake),
      meters(working.misfit_mm(stake.id)),
    ])
  }
}

fn remark(working: Working, stake: Stake) -> Text {
  survey = working.survey
  var sentences = List<Text>()
  if stake.is_leaning { sentences.push("Was leaning.") }
  if remarks.short_readings(survey, stake) is some(note) { sentences.push("{note}.") }
  if working.melt(stake.id) is some(melt) {
    for leg in melt.legs.filter(it => it.is_held()) {
      days = "{format.visit(survey, leg.from)} to {format.visit(survey, leg.to)}"
      sentences.push("The lowering from {days} is {balance.held_label}.")
    }
  }

  if remarks.warning(working, stake) is some(warning) { sentences.push(warning) }
  sentences.join(" ")
}

fn write_bands(edit sheet: csv.Writer, working: Working) {
  bands = working.survey.bands
  sheet.write_row(["", ""])
  sheet.write_row([
    "Band",
    "Area (km²)",
    "Basis",
    "Loss (m w.e.)",
    "Contribution (m w.e.)",
    "Remark",
  ])
  for i, area in bands.areas {
    sheet.write_row([
      format.band(bands, i),
      area?.text() else "",
      working.coverage?.bands[i].basis.label else "",
      meters(working.coverage?.bands[i].loss_mm),
      meters(working.balance?.contributions_mm[i]),
      if working.coverage?.bands[i].is_held == true { balance.held_label } else { "" },
    ])
  }
}
