// Puts each grade's top speeds into words.
import ./layers { Layer, Road }
import ./setup { Setup, Speed, km_per_hour }
import ./sheet { Job }
import ./summary_rows { Row, Section, row_of }
import ./top_speed { TopSpeed, is_attainable, is_held }
import ./units { Units }
import ./words { change_text, gear_name, grade_label, limit_name, limit_words, rpm_text }

pub fn section(job: Job, layers: [Layer]) -> Section {
  var rows = List<Row>()
  for i, grade in job.grades() {
    rows.push(row_of(grade_label(grade), layers, layer => {
      is_compared =
        layer.role is :proposed and layers[0].roads[i].top_speed?.is_lower_bound == false
      compared = if is_compared { layers[0].roads[i].top_speed } else { none }
      explain_top_speed(job.units, layer.setup, layer.roads[i], compared)
    }))
  }

  Section { title: "Top speed", rows }
}

fn explain_top_speed(units: Units, car: Setup, road: Road, compared: TopSpeed?) -> Text {
  proved require road.is_for(car)
  claim match road.top_speed {
    none => if any speed: Speed { is_held(car, road.grade, speed) } {
      result == "Out of reach" and every speed: Speed { not is_attainable(car, road.grade, speed) }
    } else {
      result == "No gear can hold any speed"
    }
    some(top) => if top.is_lower_bound {
      result
        == "At least "
          + units.speed_text(km_per_hour(top.speed))
          + " in "
          + gear_name(top.gear)
          + ", but the readings stop short of the rev limit"
    } else {
      result.starts_with(units.speed_text(km_per_hour(top.speed)))
    }
  }

  // What's said to stop the car is what happens one unit of speed higher, in the same gear.
  claim if road.top_speed is some(top) and not top.is_lower_bound {
    engine = car.engine
    faster = car.revs(car.gears[top.gear], top.speed + 1)
    if faster.turns > engine.highest_rpm() * faster.minutes {
      result.ends_with(", at " + limit_words(engine))
    } else {
      result.ends_with(", where the force runs out")
        and engine.covers(faster)
        and not is_held(car, road.grade, top.speed + 1)
    }
  }

  top = road.top_speed else {
    if top_speed.is_any_speed_held(car, road.grade) { return "Out of reach" }
    return "No gear can hold any speed"
  }

  var text = units.speed_text(km_per_hour(top.speed))
  if top.is_lower_bound {
    return "At least {text} in {gear_name(top.gear)}, but the readings stop short of the rev limit"
  }

  if compared is some(before) { text.add(" ({change_in_speed(units, before, top)})") }
  text.add(" in {gear_name(top.gear)}")
  if top.is_at_limit(car) { return "{text}, at {limit_name(car)}" }
  "{text} at {rpm_text(car.revs(car.gears[top.gear], top.speed))}, where the force runs out"
}

// It's the difference between the figures as they're printed, so that the row adds up.
fn change_in_speed(units: Units, before: TopSpeed, after: TopSpeed) -> Text {
  change =
    units.shown_speed(km_per_hour(after.speed)) - units.shown_speed(km_per_hour(before.speed))
  change_text(change, size => size.to_fixed(1))
}
