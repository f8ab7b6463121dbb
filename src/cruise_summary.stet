// Puts what happens at cruising speeds into words.
import ./cruising { is_tallest_to_hold, peak_pull, top_gear, top_ratio }
import ./engine { Revs }
import ./layers { Layer, Road }
import ./setup { Setup, Speed, km_per_hour }
import ./sheet { Job }
import ./summary_rows { Row, Section, row_of }
import ./top_speed { is_attainable, is_held }
import ./units { Units }
import ./words {
  change_text, gear_name, grade_label, limit_name, limit_words, rpm_text, whole_text,
}

pub fn sections(job: Job, layers: [Layer]) -> List<Section> {
  var all = job.cruise.map(speed => section_for(job, layers, speed))
  if not job.cruise.is_empty() and job.proposed is not none { all.push(gearing(job, layers)) }
  all
}

fn section_for(job: Job, layers: [Layer], speed: Speed) -> Section {
  var rows: List<Row> = [
    row_of("Top gear", layers, layer => explain_top_gear(job.present, layer, speed)),
    row_of("Speedometer", layers, layer => {
      "shows {job.units.speed_text(job.speedometer.shows(job.present, layer.setup, speed))}"
    }),
  ]

  for i, grade in job.grades() {
    rows.push(
      row_of(grade_label(grade), layers, layer => explain_hold(layer.setup, layer.roads[i], speed))
    )
  }

  Section { title: "Cruising at {job.units.speed_text(km_per_hour(speed))}", rows }
}

fn gearing(job: Job, layers: [Layer]) -> Section {
  rows: List<Row> = [
    row_of("Peak pull", layers, layer => explain_peak_pull(job.units, layers[0], layer)),
    row_of("Final drive to match", layers, layer => {
      (F64(cruising.matching_final_drive(job.present, layer.setup)) / 100.0).to_fixed(2)
    }),
  ]

  Section { title: "Gearing", rows }
}

fn explain_top_gear(present: Setup, layer: Layer, speed: Speed) -> Text {
  claim result.starts_with(gear_name(top_gear(layer.setup)) + " at ")
  claim result.ends_with(
    off_curve_remark(layer.setup, layer.setup.revs(layer.setup.gears[top_gear(layer.setup)], speed))
  )

  revs = top_gear_revs(layer.setup, speed)
  var text = "{gear_name(top_gear(layer.setup))} at {rpm_text(revs)}"
  if layer.role is :proposed {
    // It's the difference between the figures as they're printed, so that the row adds up.
    change = revs.rpm().round() - top_gear_revs(present, speed).rpm().round()
    text.add(" ({change_text(change, whole_text)})")
  }

  text + off_curve_remark(layer.setup, revs)
}

fn top_gear_revs(car: Setup, speed: Speed) -> Revs { car.revs(top_ratio(car), speed) }

fn off_curve_remark(car: Setup, revs: Revs) -> Text {
  claim result.is_empty() == car.engine.covers(revs)
  claim if revs.turns < car.engine.readings[0].rpm * revs.minutes {
    result == ", below the first reading"
  } else {
    result.is_empty() or result == ", above " + limit_words(car.engine)
  }

  if car.engine.covers(revs) { return "" }
  if revs.turns < car.engine.lowest_rpm() * revs.minutes { return ", below the first reading" }
  ", above {limit_name(car)}"
}

fn explain_hold(car: Setup, road: Road, speed: Speed) -> Text {
  proved require road.is_for(car)
  claim if is_attainable(car, road.grade, speed) {
    any gear in 0..car.gears.size {
      is_tallest_to_hold(car, road.grade, speed, gear)
        and result == explain_gear(car, road.grade, speed, gear)
    }
  } else if road.top_speed is some(top) and speed <= top.speed {
    result == "No gear holds it" and not is_held(car, road.grade, speed)
  } else if road.top_speed is some(top) and top.is_lower_bound {
    result == "Not known from these readings"
  } else {
    result == "Out of reach"
  }

  match cruising.hold(car, road, speed) {
    :in_gear(gear) => explain_gear(car, road.grade, speed, gear)
    :no_gear => "No gear holds it"
    :out_of_reach => "Out of reach"
    :not_known => "Not known from these readings"
  }
}

fn explain_gear(car: Setup, grade: F64, speed: Speed, gear: Size) -> Text {
  claim result.starts_with(gear_name(gear) + " at ")

  force = car.force_at(car.gears[gear], speed) else panic("the gear holds the speed")
  percent = (car.resistance(grade, km_per_hour(speed)) / force * 100.0).ceil()
  rpm = rpm_text(car.revs(car.gears[gear], speed))
  "{gear_name(gear)} at {rpm}, using {percent}% of its pull"
}

fn explain_peak_pull(units: Units, present: Layer, layer: Layer) -> Text {
  (before, peak) = (peak_pull(present), peak_pull(layer))
  text = "{whole_text(units.force(peak))} {units.force_name}"
  if layer.role is :present or before == 0.0 { return text }

  // A change such as 4.00 to 4.10 is exactly halfway, and the floats' error mustn't decide it.
  percent = ((peak / before - 1.0) * 100.0).round_to(10).round()
  "{text} ({change_text(percent, size => "{whole_text(size)}%")})"
}
