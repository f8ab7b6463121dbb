// Puts the sections of the table in order, for the chart and the text alike.
import ./cruise_summary
import ./inputs
import ./layers { Layer }
import ./sheet { Job }
import ./shift_summary
import ./summary_rows { Section }
import ./top_speed_summary

pub fn sections(job: Job, layers: [Layer]) -> List<Section> {
  var all: List<Section> = [top_speed_summary.section(job, layers)]
  all += cruise_summary.sections(job, layers)
  all.push(shift_summary.section(job.units, layers))
  if job.tachometer is some(spacing) {
    all.push(shift_summary.tachometer_section(job.units, spacing, layers))
  }

  all.push(inputs.section(job.units, layers))
  all.filter(section => not section.rows.is_empty())
}
