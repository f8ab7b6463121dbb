// What the chart shows of each setup, worked out once for the plot and the table.
import ./setup { Setup }
import ./sheet { Job }
import ./shifts { Advice, Ratio }
import ./top_speed { TopSpeed }

pub table Role | title: Str {
  present      | "Present"
  proposed     | "Proposed"
}

pub data Pull { km_per_hour: F64, newtons: F64 }

// There's a curve for each gear, advice for each pair of gears, and a top speed for each grade,
// starting with level ground.
pub data Layer {
  role: Role,
  setup: Setup,
  curves: List<List<Pull>>,
  advice: List<Advice>,
  top_speeds: List<TopSpeed?>,
}

// The present setup comes first, so that the proposed one is drawn over it.
pub fn of_job(job: Job) -> List<Layer> {
  var layers: List<Layer> = [Layer(:present, job.present, job.grades())]
  if job.proposed is some(proposed) { layers.push(Layer(:proposed, proposed, job.grades())) }
  layers
}

fn Layer.new(role: Role, setup: Setup, grades: [F64]) -> Layer {
  Layer {
    role,
    setup,
    curves: setup.gears.map(gear => force_curve(setup, gear)),
    advice: shifts.advise_all(setup.engine, setup.gears),
    top_speeds: grades.map(grade => top_speed.find(setup, grade)),
  }
}

// Speed is proportional to rpm and force to torque, so the corners are all that the curve needs.
fn force_curve(setup: Setup, gear: Ratio) -> List<Pull> {
  setup.engine.curve().map(corner => Pull {
    km_per_hour: setup.road_speed(gear, corner.rpm),
    newtons: setup.force(gear, corner.measured_torque()),
  })
}
