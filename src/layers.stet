// What the chart shows of each setup, worked out once for the plot and the table.
import ./cruising { Speedometer }
import ./setup { Setup, Speed, km_per_hour, road_speed_agrees_with_revs, speed_error }
import ./sheet { Job }
import ./shifts { Advice, Ratio }
import ./tachometer { Spacing }
import ./top_speed { TopSpeed }

pub table Role | title: Str {
  present      | "Present"
  proposed     | "Proposed"
}

pub data Pull { km_per_hour: F64, newtons: F64 }

// Level ground or a hill, and how fast a setup can go on it.
pub data Road { grade: F64, top_speed: TopSpeed? }

// The road's top speed is the one that this setup has on its grade.
pub spec fn Road.is_for(self, setup: Setup) -> Bool {
  top_speed.find(setup, @grade) returns _ and @top_speed == top_speed.find(setup, @grade)
}

// Only this module can build a Layer, so the plot and the table can rely on its claims.
pub type Layer {
  pub readonly role: Role,
  pub readonly setup: Setup,
  pub readonly curves: List<List<Pull>>,
  pub readonly advice: List<Advice>,
  pub readonly roads: List<Road>,  // in the order of the job's grades
}
  // Each gear has its own curve.
  claim @curves.size == @setup.gears.size
  claim every i in 0..@curves.size { identical(@curves[i], force_curve(@setup, @setup.gears[i])) }

  // Each neighboring pair of gears has its own shift or warning.
  claim @advice.size == @setup.gears.size - 1
  claim every i in 0..@advice.size {
    shifts.is_right(@advice[i], @setup.engine, @setup.gears[i], @setup.gears[i + 1])
  }

  // Each grade has its own top speed.
  claim every road in @roads { road.is_for(@setup) }

// The present setup comes first, so that the proposed one is drawn over it.
pub fn of_job(job: Job) -> List<Layer> {
  claim result.size == if job.proposed is none { 1 } else { 2 }
  claim result[0].role is :present and identical(result[0].setup, job.present)
  claim if job.proposed is some(proposed) {
    result[1].role is :proposed and identical(result[1].setup, proposed)
  }

  claim every layer in result {
    identical(layer.roads.map(road => road.grade), [0.0] + job.hills)
  }

  var layers: List<Layer> = [Layer(:present, job.present, job.grades())]
  if job.proposed is some(proposed) { layers.push(Layer(:proposed, proposed, job.grades())) }
  layers
}

// The present figures are the same with any proposal, or with none.
pub proof fn proposal_leaves_present_alone(job: Job, proposed: Setup?) {
  claim identical(of_job(Job { ..job, proposed })[0], of_job(job)[0])
}

// Nor do the curves, shifts and top speeds depend on the entries for cruising or the tachometer.
pub proof fn extras_leave_layers_alone(
  job: Job,
  cruise: List<Speed>,
  speedometer: Speedometer,
  spacing: Spacing?,
) {
  spec changed = of_job(Job { ..job, cruise, speedometer, tachometer: spacing })
  claim changed.size == of_job(job).size
  claim every i in 0..changed.size { identical(changed[i], of_job(job)[i]) }
}

fn Layer.new(role: Role, setup: Setup, grades: [F64]) -> Layer {
  Layer {
    role,
    setup,
    curves: setup.gears.map(gear => force_curve(setup, gear)),
    advice: shifts.advise_all(setup.engine, setup.gears),
    roads: grades.map(grade => Road { grade, top_speed: top_speed.find(setup, grade) }),
  }
}

// A job's grades start with level ground.
pub fn Layer.level_top_speed(self) -> TopSpeed? { @roads[0].top_speed }

// Speed is proportional to rpm and force to torque, so the corners are all that the curve needs.
fn force_curve(setup: Setup, gear: Ratio) -> List<Pull> {
  spec corners = setup.engine.curve()
  claim result.size == corners.size
  claim every i, corner in corners {
    identical(result[i].km_per_hour, setup.road_speed(gear, corner.rpm))
      and identical(result[i].newtons, setup.force(gear, corner.measured_torque()))
  }

  setup.engine.curve().map(corner => Pull {
    km_per_hour: setup.road_speed(gear, corner.rpm),
    newtons: setup.force(gear, corner.measured_torque()),
  })
}

// A top speed isn't promised beyond either end of the curve that's drawn for its gear.
pub proof fn top_speed_is_within_its_curve(layer: Layer, road: Road) {
  require road.is_for(layer.setup)
  claim if road.top_speed is some(top) {
    curve = layer.curves[top.gear]
    curve[0].km_per_hour - speed_error
      <= km_per_hour(top.speed)
      <= curve[curve.size - 1].km_per_hour + speed_error
  }

  if road.top_speed is some(top) {
    (car, gear) = (layer.setup, layer.setup.gears[top.gear])
    road_speed_agrees_with_revs(car, gear, car.engine.lowest_rpm(), top.speed)
    road_speed_agrees_with_revs(car, gear, car.engine.highest_rpm(), top.speed)
  }
}
