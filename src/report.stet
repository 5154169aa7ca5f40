// Writes results as CSV. A margin that was never within its limit is left blank.
import csv
import ./close_call { CloseCall }
import ./fraction { Fraction }
import ./pairs { Pair }
import ./survey { Incident }

pub type Style = decimals | exact

const margin_columns: List<Text> = ["contact_at", "ttc", "ttc_at", "pet", "pet_at", "leader"]

pub fn incidents(found: [Incident], style: Style) -> Text {
  var out = csv.Writer.for_programs(',', line_ending: :lf)
  out.write_row(["first", "second", "kind", "start", "end"] + margin_columns)
  for incident in found {
    out.write_cell(incident.first)
    out.write_cell(incident.second)
    out.write_cell(incident.kind.name)
    out.write_cell(time_text(incident.call.span.start, style))
    out.write_cell(time_text(incident.call.span.end, style))
    write_margins(edit out, incident.call, incident.first, incident.second, style)
    out.end_row()
  }

  out.take_text()
}

pub fn by_pair(found: [Pair], style: Style) -> Text {
  var out = csv.Writer.for_programs(',', line_ending: :lf)
  out.write_row(["first", "second", "incidents"] + margin_columns)
  for pair in found {
    out.write_cell(pair.first)
    out.write_cell(pair.second)
    out.write_cell("{pair.incident_count}")
    write_margins(edit out, pair.overall, pair.first, pair.second, style)
    out.end_row()
  }

  out.take_text()
}

fn write_margins(edit out: csv.Writer, call: CloseCall, first: Str, second: Str, style: Style) {
  out.write_cell(time_text(call.contact(), style))
  for margin in [call.collision, call.handover?.delay] {
    out.write_cell(time_text(margin?.spare, style))
    out.write_cell(time_text(margin?.at, style))
  }

  // Vehicles that touched were on the ground together, so neither led.
  if call.contact() is none and call.handover is some(shortest) {
    out.write_cell(if shortest.leader is :first { first } else { second })
  } else {
    out.write_cell("")
  }
}

fn time_text(time: Fraction?, style: Style) -> Text {
  known = time else return ""
  match style {
    :decimals => known.decimal_text()
    :exact => known.exact_text()
  }
}
