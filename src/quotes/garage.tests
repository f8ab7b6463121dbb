// The cars that the quotes are for, and what a quote says back about each. A test takes one, and
// changes just the entries that it's about.

// The entries as they're typed.
pub data Car {
  torque_unit: Text = "Nm",
  readings: List<Text>,
  rev_limit: Text,
  gears: Text,
  final_drive: Text,
  tire: Text,
  weight: Text,
  drag_coefficient: Text,
  frontal_area: Text,
}

pub fn Car.section(self) -> Text {
  """
    [present]
    torque: {@torque_unit}
    {@readings.join("\n")}
    rev limit: {@rev_limit}
    gears: {@gears}
    final drive: {@final_drive}
    tire: {@tire}
    weight: {@weight}
    drag coefficient: {@drag_coefficient}
    frontal area: {@frontal_area}
    """
}

// One setup's cells under "Setup". They're written by hand, and never worked out from a Car.
pub data SetupColumn {
  torque: Text,
  rev_limit: Text,
  gears: Text,
  final_drive: Text,
  tire: Text,
  weight: Text,
  drag: Text,
  losses: Text = "driveline efficiency 85%, rolling resistance 0.012",
}

// The section that ends every quote.
pub fn setup_section(present: SetupColumn, proposed: SetupColumn? = none) -> Text {
  var text = "Setup"
  for (label, before, after) in [
    ("Torque", present.torque, proposed?.torque),
    ("Rev limit", present.rev_limit, proposed?.rev_limit),
    ("Gears", present.gears, proposed?.gears),
    ("Final drive", present.final_drive, proposed?.final_drive),
    ("Tire", present.tire, proposed?.tire),
    ("Weight", present.weight, proposed?.weight),
    ("Drag", present.drag, proposed?.drag),
    ("Losses", present.losses, proposed?.losses),
  ] {
    text.add("\n{label}\n  Present: {before}")
    if after is some(cell) { text.add("\n  Proposed: {cell}") }
  }

  text
}

pub const hatchback = Car {
  readings: ["1500 120", "3000 155", "4500 160", "6500 115"],
  rev_limit: "6400",
  gears: "3.55 1.95 1.30 1.03 0.82",
  final_drive: "4.06",
  tire: "195/65R15",
  weight: "1250 kg",
  drag_coefficient: "0.32",
  frontal_area: "2.2 m2",
}

pub const hatchback_setup = SetupColumn {
  torque: "peak 160 Nm at 4,500 rpm, measured from 1,500 to 6,500 rpm",
  rev_limit: "6,400 rpm",
  gears: "3.55, 1.95, 1.3, 1.03, 0.82",
  final_drive: "4.06",
  tire: "195/65R15, diameter 634.5 mm",
  weight: "1,250 kg",
  drag: "coefficient 0.32, frontal area 2.2 m²",
}

pub const roadster = Car {
  readings: [
    "1500 116", "2000 132", "2500 143", "3000 151", "3500 157", "4000 162", "4500 164", "5000 161",
    "5500 153", "6000 141", "6500 124", "7000 103", "7400 85",
  ],
  rev_limit: "7200",
  gears: "3.76 2.27 1.65 1.26 1.00 0.84",
  final_drive: "3.63",
  tire: "195/50R15",
  weight: "1180 kg",
  drag_coefficient: "0.38",
  frontal_area: "1.75 m2",
}

pub const roadster_setup = SetupColumn {
  torque: "peak 164 Nm at 4,500 rpm, measured from 1,500 to 7,400 rpm",
  rev_limit: "7,200 rpm",
  gears: "3.76, 2.27, 1.65, 1.26, 1, 0.84",
  final_drive: "3.63",
  tire: "195/50R15, diameter 576 mm",
  weight: "1,180 kg",
  drag: "coefficient 0.38, frontal area 1.75 m²",
}

pub const off_roader = Car {
  torque_unit: "lb-ft",
  readings: ["1600 205", "2500 243", "4000 256", "5200 225"],
  rev_limit: "5200",
  gears: "2.84 1.57 1.00 0.69",
  final_drive: "3.21",
  tire: "245/75R17",
  weight: "4500 lb",
  drag_coefficient: "0.45",
  frontal_area: "33 ft2",
}

pub const off_roader_setup = SetupColumn {
  torque: "peak 256 lb-ft at 4,000 rpm, measured from 1,600 to 5,200 rpm",
  rev_limit: "5,200 rpm",
  gears: "2.84, 1.57, 1, 0.69",
  final_drive: "3.21",
  tire: "245/75R17, diameter 31.5 in",
  weight: "4,500 lb",
  drag: "coefficient 0.45, frontal area 33 ft²",
}

pub const pickup = Car {
  torque_unit: "lb-ft",
  readings: ["1700 410", "1900 450", "2100 460", "2400 440", "2700 395", "2900 340", "3050 240"],
  rev_limit: "3200",
  gears: "5.63 2.94 1.94 1.31 1.00 0.73",
  final_drive: "3.73",
  tire: "LT265/70R17",
  weight: "6800 lb",
  drag_coefficient: "0.48",
  frontal_area: "36 ft2",
}

pub const pickup_setup = SetupColumn {
  torque: "peak 460 lb-ft at 2,100 rpm, measured from 1,700 to 3,050 rpm",
  rev_limit: "3,200 rpm",
  gears: "5.63, 2.94, 1.94, 1.31, 1, 0.73",
  final_drive: "3.73",
  tire: "LT265/70R17, diameter 31.6 in",
  weight: "6,800 lb",
  drag: "coefficient 0.48, frontal area 36 ft²",
}

pub const diesel = Car {
  readings: ["1000 900", "1400 1100", "1800 950", "2000 0"],
  rev_limit: "2100",
  gears: "6 3.5 2 1.4 1",
  final_drive: "4.1",
  tire: "265/70R19.5",
  weight: "7500 kg",
  drag_coefficient: "0.6",
  frontal_area: "6 m2",
}

pub const diesel_setup = SetupColumn {
  torque: "peak 1,100 Nm at 1,400 rpm, measured from 1,000 to 2,000 rpm",
  rev_limit: "2,100 rpm",
  gears: "6, 3.5, 2, 1.4, 1",
  final_drive: "4.1",
  tire: "265/70R19.5, diameter 866.3 mm",
  weight: "7,500 kg",
  drag: "coefficient 0.6, frontal area 6 m²",
}
