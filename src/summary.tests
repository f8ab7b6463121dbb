import ./samples { simple_sheet }
import ./summarized { titles_of }

test "the tachometer's section follows the shifts, and is left out with them" {
  text = "tachometer: 250\n{simple_sheet}"
  expect titles_of(text) == ["Top speed", "Shifts", "By the tachometer", "Setup"]
  expect titles_of(text.replace("3 1.0", "1")) == ["Top speed", "Setup"]
  expect titles_of(simple_sheet) == ["Top speed", "Shifts", "Setup"]
}
