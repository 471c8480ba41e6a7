// Gets a job's report, and reads it back.
import ./assessment { Assessment }
import ./floor { Floor }
import ./job { Job }
import ./plain { plain_fillings }
import ./report { write }

pub fn report_of(job: Job) -> Text {
  floor = Floor(job)
  write(floor, Assessment(floor), 90)
}

// The cells that follow `label`, in the first row below the heading that starts with it.
pub fn cells(report: Str, heading: Str, label: Str) -> List<Text> {
  section = report.cut_text(heading).1 else panic("the report has no {heading}")
  for line in section.lines() {
    row = line.words().list().join(" ")
    if row.strip_prefix("{label} ") is some(rest) { return rest.words().map(word => Text(word)) }
  }

  panic("the report has no row for {label}")
}

// The filling that a row names, if any.
pub fn named_filling(job: Job, row: [Text]) -> Text {
  names = plain_fillings(job, job.racks.map(_ => 0)).map(((name, _)) => name)
  names[1..].first_where(name => row.join(" ").contains(", {name}")) else ""
}
