// Writes each process's figures as a table for a spreadsheet.
import csv
import ./analysis { Analysis }
import ./factory { Factory }
import ./figures { bare }
import ./fraction { whole }

const heading = "process,demand,starts,takt_seconds,stations_needed,stations,load_percent\n"

pub fn write(factory: Factory, figured: Analysis) -> Text {
  var lines: Text = heading
  for at in factory.listing() {
    workload = figured.workload(factory, at) else continue
    row = [
      without_control_codes(factory.stages[at].name),
      bare(workload.demand),
      bare(workload.starts()),
      bare(workload.takt_seconds()),
      bare(workload.stations_needed()),
      workload.process.stations.map(count => bare(count)) else "",
      workload.load.map(load => bare(load.times(whole(100)))) else "",
    ]
    csv.add_exact_row(edit lines, row, ',', :lf)
  }

  lines
}

// The table may go to a terminal, which would obey them.
fn without_control_codes(name: Str) -> Text {
  var safe = ""
  for letter in name.chars {
    safe.push_char(
      if letter is '\u{0}'..='\u{1F}' | '\u{7F}'..='\u{9F}' { '\u{FFFD}' } else { letter }
    )
  }

  safe
}
