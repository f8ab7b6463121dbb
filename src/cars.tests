// Generated jobs, as the sheet that a mechanic would write and as the model's cars.
import random { Rng }
import ./model { Model }

type Hundreds = Int where 1 <= it <= 20
type Torque = Int where 0 <= it <= 400
type Tenths = Int where 5 <= it <= 45
type Steps = List<(Hundreds, Torque)> where 2 <= it.size <= 7
type Gears = List<Tenths> where 1 <= it.size <= 5
type Reach = Int where 1 <= it <= 130
type FinalDrive = Int where 250 <= it <= 600
type Weight = Int where 500 <= it <= 9000
type Drag = Int where 20 <= it <= 90
type Area = Int where 15 <= it <= 90
type Efficiency = Int where 50 <= it <= 100
type Rolling = Int where 0 <= it <= 40

type Millimeters = Int where 450 <= it <= 900
type Inches = Int where 18 <= it <= 35
type Width = Int where 135 <= it <= 335
type Profile = Int where 25 <= it <= 85
type Rim = Int where 12 <= it <= 22

pub type Tire =
  | millimeters(Millimeters)
  | inches(Inches)
  | flotation(Inches)
  | size(Width, Profile, Rim)

// Each step is how far the next reading is above the last, and its torque. The rev limit is
// `reach` percent of the way from the first reading to the last.
pub data Car {
  steps: Steps,
  is_in_pound_feet: Bool,
  reach: Reach,
  gears: Gears,
  is_in_order: Bool,
  final_drive: FinalDrive,  // hundredths
  tire: Tire,
  weight: Weight,
  is_in_pounds: Bool,
  drag: Drag,  // hundredths
  area: Area,  // square feet, or tenths of a square meter
  is_in_square_feet: Bool,
  efficiency: Efficiency?,  // percent
  rolling: Rolling?,        // thousandths
}

pub type Entry =
  | torque
  | rev_limit
  | gears
  | final_drive
  | tire
  | weight
  | drag
  | area
  | efficiency
  | rolling

// Which of the second car's entries go below [proposed].
pub type Proposal = only(List<Entry>) | all_but(List<Entry>) | missing

type Grade = Int where 1 <= it <= 1000  // tenths of a percent
type Hills = List<Grade> where it.size <= 3

type WholeSpeed = Int where 1 <= it <= 500
type WholeSpeeds = List<WholeSpeed> where it.size <= 3

pub data Cruise { speeds: WholeSpeeds = [], is_in_mph: Bool = false, is_from_gearbox: Bool = false }

// Each speed once, from the slowest up, to the nearest 0.01 km/h.
pub fn Cruise.km_per_hour(self) -> List<F64> {
  Set.of(@speeds)
    .keys()
    .sorted()
    .map(speed => (F64(speed) * if @is_in_mph { 1.609344 } else { 1.0 }).round_to(2))
}

fn Cruise.lines(self) -> Text {
  kind = if @is_from_gearbox { "speedometer: gearbox\n" } else { "" }
  if @speeds.is_empty() { return kind }
  "{kind}cruise: {@speeds.map(speed => "{speed}").join(" ")} {if @is_in_mph { "mph" } else { "km/h" }}\n"
}

type Dial = Int where 10 <= it <= 1000  // the rpm between its marks

pub data Order {
  is_us: Bool,
  hills: Hills,
  present: Car,
  proposal: Proposal,
  second: Car,
  cruise: Cruise,
  tachometer: Dial?,
}

// `setups` has each setup's name in the chart, and its model.
pub data Written { sheet: Text, setups: List<(Text, Model)> }

// A proposal can change the readings or the rev limit alone, and leave no speed between them.
pub fn Written.is_valid(self) -> Bool {
  @setups.all(((_, model)) => model.rev_limit > model.lowest())
}

pub fn Order.write(self) -> Written {
  var model = Model { is_us: @is_us }
  hills = if @hills.is_empty() {
    "none"
  } else {
    @hills.map(hill => "{F64(hill) / 10.0}%").join(" ")
  }

  var sheet = "units: {if @is_us { "us" } else { "metric" }}\nhills: {hills}\n"
  if @tachometer is some(dial) { sheet.add("tachometer: {dial}\n") }
  sheet.add("{@cruise.lines()}[present]\n")
  for entry in Entry.all { sheet.add(enter(edit model, @present, entry)) }
  var setups: List<(Text, Model)> = [("present", model)]
  changes = match @proposal {
    :only(listed) => Entry.all.filter(entry => listed.has(entry))
    :all_but(listed) => Entry.all.filter(entry => not listed.has(entry))
    :missing => return Written { sheet, setups }
  }

  sheet.add("[proposed]\n")
  for entry in changes { sheet.add(enter(edit model, @second, entry)) }
  setups.push(("proposed", model))
  Written { sheet, setups }
}

// Level ground, and then each hill once, from the gentlest up, with its name in the chart.
pub fn Order.grades(self) -> List<(F64, Text)> {
  var grades: List<(F64, Text)> = [(0.0, "level ground")]
  for hill in Set.of(@hills).keys().sorted() {
    grades.push((F64(hill) / 1000.0, "{F64(hill) / 10.0}% hill"))
  }

  grades
}

fn Car.speeds(self) -> List<Int> {
  List.filled_by(@steps.size, i => 100 * @steps[..i + 1].sum(step => step.0))
}

// The car's torque entry, with a line for each reading.
pub fn Car.torque_lines(self) -> Text {
  speeds = @speeds()
  readings = List.filled_by(speeds.size, i => "{speeds[i]} {@steps[i].1}\n")
  "torque: {if @is_in_pound_feet { "lb-ft" } else { "Nm" }}\n{readings.join("")}"
}

// Puts one of the car's entries into the model, and returns its lines for the sheet.
fn enter(edit model: Model, car: Car, entry: Entry) -> Text {
  speeds = car.speeds()
  match entry {
    :torque => {
      model.readings = List.filled_by(speeds.size, i => (F64(speeds[i]), F64(car.steps[i].1)))
      model.torque_unit = if car.is_in_pound_feet { 1.3558179483314 } else { 1.0 }
      car.torque_lines()
    }
    :rev_limit => {
      model.rev_limit = F64(speeds[0] + (speeds[speeds.size - 1] - speeds[0]) * car.reach / 100)
      "rev limit: {model.rev_limit}\n"
    }
    :gears => {
      tenths = if car.is_in_order { car.gears.sorted().reversed() } else { copy car.gears }
      model.gears = tenths.map(gear => F64(gear) / 10.0)
      "gears: {model.gears.map(gear => "{gear}").join(" ")}\n"
    }
    :final_drive => {
      model.final_drive = F64(car.final_drive) / 100.0
      "final drive: {model.final_drive}\n"
    }
    :tire => {
      (model.tire, model.millimeters) = describe(car.tire)
      "tire: {model.tire}\n"
    }
    :weight => {
      (unit, size) = if car.is_in_pounds { ("lb", 0.45359237) } else { ("kg", 1.0) }
      model.kilograms = F64(car.weight) * size
      "weight: {car.weight} {unit}\n"
    }
    :drag => {
      model.drag = F64(car.drag) / 100.0
      "drag coefficient: {model.drag}\n"
    }
    :area => {
      model.area = if car.is_in_square_feet {
        F64(car.area) * 0.09290304
      } else {
        F64(car.area) / 10.0
      }

      "frontal area: {if car.is_in_square_feet { "{car.area} ft2" } else { "{model.area} m2" }}\n"
    }
    :efficiency => {
      percent = car.efficiency else return ""
      model.efficiency = F64(percent) / 100.0
      "efficiency: {percent}%\n"
    }
    :rolling => {
      thousandths = car.rolling else return ""
      model.rolling = F64(thousandths) / 1000.0
      "rolling resistance: {model.rolling}\n"
    }
  }
}

// What's written on the sheet, and the diameter in millimeters.
fn describe(tire: Tire) -> (Text, F64) {
  match tire {
    :millimeters(across) => ("{across} mm", F64(across))
    :inches(across) => ("{across} in", F64(across) * 25.4)
    :flotation(across) => ("{across}x10.5R15", F64(across) * 25.4)
    :size(width, profile, rim) =>
      ("{width}/{profile}R{rim}", F64(width * profile) / 50.0 + F64(rim) * 25.4)
  }
}

// Generated values lean toward the ends of their ranges, so most of those cars can barely move.
// This draws each value evenly, and has a proposal that changes about a third of the entries.
pub fn typical_order(seed: u64) -> Order {
  var rng = random.new(seed)
  Order {
    is_us: rng.below(2) == 0,
    hills: [1 + rng.below(150), 1 + rng.below(1000)],
    present: typical_car(edit rng),
    proposal: :only(Entry.all.filter(_ => rng.below(3) == 0)),
    second: typical_car(edit rng),
    cruise: Cruise {
      speeds: List.filled_by(rng.below(4), _ => 1 + rng.below(130)),
      is_in_mph: rng.below(2) == 0,
      is_from_gearbox: rng.below(2) == 0,
    },
    tachometer: if rng.below(4) == 0 { none } else { 10 + rng.below(991) },
  }
}

fn typical_car(edit rng: Rng) -> Car {
  Car {
    steps: List.filled_by(2 + rng.below(6), _ => (1 + rng.below(20), rng.below(401))),
    is_in_pound_feet: rng.below(2) == 0,
    reach: 50 + rng.below(81),
    gears: List.filled_by(2 + rng.below(4), _ => 5 + rng.below(41)),
    is_in_order: rng.below(8) > 0,
    final_drive: 250 + rng.below(351),
    tire: :size(135 + rng.below(201), 25 + rng.below(61), 12 + rng.below(11)),
    weight: 500 + rng.below(4000),
    is_in_pounds: rng.below(2) == 0,
    drag: 20 + rng.below(71),
    area: 15 + rng.below(76),
    is_in_square_feet: rng.below(2) == 0,
    efficiency: 50 + rng.below(51),
    rolling: rng.below(41),
  }
}
