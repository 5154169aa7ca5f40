// Writes results as CSV. A margin that was never within its limit is left blank.
import csv
import ./fraction { Fraction }
import ./survey { Incident }

pub type Style = decimals | exact

const margin_columns: List<Text> = ["contact_at", "ttc", "ttc_at", "pet", "pet_at", "leader"]

pub fn incidents(found: [Incident], style: Style) -> Text {
  var out = csv.Writer.for_programs(',', line_ending: :lf)
  out.write_row(["first", "second", "kind", "start", "end"] + margin_columns)
  for incident in found {
    out.write_cell(incident.first)
    out.write_cell(incident.second)
    out.write_cell(incident.kind.name)
    out.write_cell(time_text(incident.call.span.start, style))
    out.write_cell(time_text(incident.call.span.end, style))
    write_margins(edit out, incident, style)
    out.end_row()
  }

  out.take_text()
}

fn write_margins(edit out: csv.Writer, incident: Incident, style: Style) {
  call = incident.call
  out.write_cell(time_text(call.contact(), style))
  for margin in [call.collision, call.handover?.delay] {
    out.write_cell(time_text(margin?.spare, style))
    out.write_cell(time_text(margin?.at, style))
  }

  out.write_cell(leader_name(incident) else "")
}

// Vehicles that touched were on the ground together, so neither led.
fn leader_name(incident: Incident) -> Str? {
  if incident.call.contact() is not none { return none }
  match try incident.call.handover?.leader {
    :first => incident.first
    :second => incident.second
  }
}

fn time_text(time: Fraction?, style: Style) -> Text {
  known = time else return ""
  match style {
    :decimals => known.decimal_text()
    :exact => known.exact_text()
  }
}
