// The table that the notes and Sunday's page both print.
import unicode
import ./guests { Guest }
import ./incidents { Incident }

// A row for each incident, and a column for each guest.
pub fn of_incidents(chain: [Incident], cell: fn(Guest, Incident) -> Text) -> Text {
  var rows: List<List<Text>> = [[""] + Guest.all.map(guest => "{guest.name.pad_end(9)}")]
  for incident in chain {
    rows.push(["  {incident.name}"] + Guest.all.map(guest => cell(guest, incident)))
  }

  unicode.format_table(rows, []).lines().map(line => "{line.trim_end()}\n").join("")
}
