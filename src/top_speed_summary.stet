// Puts each grade's top speeds into words.
import ./layers { Layer, Road, Role }
import ./setup { Speed, km_per_hour }
import ./sheet { Job }
import ./summary_rows { Row, Section, row_of }
import ./top_speed { TopSpeed, is_attainable, is_held }
import ./units { Units }
import ./words { change_text, gear_name, grade_label, limit_name, limit_words, rpm_text }

pub fn section(job: Job, layers: [Layer]) -> Section {
  var rows = List<Row>()
  for i, grade in job.grades() {
    rows.push(row_of(grade_label(grade), layers, layer => {
      explain_top_speed(job.units, layer, layer.roads[i], layers[0].roads[i])
    }))
  }

  Section { title: "Top speed", rows }
}

// `present` is the same road with the present setup.
fn explain_top_speed(units: Units, layer: Layer, road: Road, present: Road) -> Text {
  proved require road.is_for(layer.setup)
  claim match road.top_speed {
    none => if any speed: Speed { is_held(layer.setup, road.grade, speed) } {
      result == "Out of reach"
        and every speed: Speed { not is_attainable(layer.setup, road.grade, speed) }
    } else {
      result == "No gear can hold any speed"
    }
    some(top) => if top.is_lower_bound {
      result
        == "At least "
          + units.speed_text(km_per_hour(top.speed))
          + " in "
          + gear_name(top.gear)
          + ", but the readings stop short of the rev limit"
    } else {
      result.starts_with(units.speed_text(km_per_hour(top.speed)))
    }
  }

  // What's said to stop the car is what happens one unit of speed higher, in the same gear.
  claim if road.top_speed is some(top) and not top.is_lower_bound {
    engine = layer.setup.engine
    faster = layer.setup.revs(layer.setup.gears[top.gear], top.speed + 1)
    if faster.turns > engine.highest_rpm() * faster.minutes {
      result.ends_with(", at " + limit_words(engine))
    } else {
      result.ends_with(", where the force runs out")
        and engine.covers(faster)
        and not is_held(layer.setup, road.grade, top.speed + 1)
    }
  }

  car = layer.setup
  top = road.top_speed else {
    if top_speed.is_any_speed_held(car, road.grade) { return "Out of reach" }
    return "No gear can hold any speed"
  }

  change = change_remark(units, layer.role, present.top_speed, top)
  text = "{units.speed_text(km_per_hour(top.speed))}{change} in {gear_name(top.gear)}"
  if top.is_lower_bound {
    return "At least {text}, but the readings stop short of the rev limit"
  }

  if top.is_at_limit(car) { return "{text}, at {limit_name(car)}" }
  "{text} at {rpm_text(car.revs(car.gears[top.gear], top.speed))}, where the force runs out"
}

// The proposal's change in brackets, or nothing unless both top speeds are known.
fn change_remark(units: Units, role: Role, present: TopSpeed?, top: TopSpeed) -> Text {
  // A lower bound is never compared, whichever setup has it.
  claim if top.is_lower_bound or present?.is_lower_bound == true { result.is_empty() }

  before = present else return ""
  if role is :present or before.is_lower_bound or top.is_lower_bound { return "" }

  // It's the difference between the figures as they're printed, so that the row adds up.
  change = units.shown_speed(km_per_hour(top.speed)) - units.shown_speed(km_per_hour(before.speed))
  " ({change_text(change, size => size.to_fixed(1))})"
}
