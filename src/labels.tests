fn overlap(a: Rectangle, b: Rectangle) -> Bool {
  (a.center.x - b.center.x).abs() < (a.width + b.width) / 2.0
    and (a.center.y - b.center.y).abs() < (a.height + b.height) / 2.0
}

const middle = Point { x: 600.0, y: 300.0 }

test "a label goes beside its point, unless a line is there" {
  var empty = Layout()
  expect empty.place(middle, :left, 60.0, 16.0) == Placement {
    box: Rectangle { center: Point { x: 564.0, y: 300.0 }, width: 60.0, height: 16.0 },
    leader: none,
  }

  var crossed = Layout()
  crossed.avoid_line([Point { x: left, y: 300.0 }, Point { x: right, y: 300.0 }], :bold)
  moved = crossed.place(middle, :left, 60.0, 16.0)
  expect (moved.box.center.y - 300.0).abs() > 8.0 and moved.leader is not none
}

test "labels for one point stay apart and inside the plot, even in a corner" {
  point = Point { x: each(left, 600.0, right), y: each(top, 300.0, bottom) }
  var layout = Layout(), boxes = List<Rectangle>()
  for _ in 0..5 {
    box = layout.place(point, :upper_right, 90.0, 16.0).box
    expect is_in_plot(box) and not boxes.any(other => overlap(box, other))
    boxes.push(box)
  }
}
