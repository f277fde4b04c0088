fn point(x: F64, y: F64) -> Point { Point { x, y } }

const falling = [point(0.0, 0.0), point(200.0, 200.0)]

test "a label lies along its line, whichever way that slopes" {
  var layout = Layout(0.0, 1000.0)
  expect layout.place(falling, 30.0) == Label { at: point(100.0, 100.0), degrees: 45.0 }
  expect layout.place([point(400.0, 200.0), point(600.0, 0.0)], 30.0)
    == Label { at: point(500.0, 100.0), degrees: -45.0 }
}

test "a label moves away from another label, a circle or a line that crosses it" {
  var layout = Layout(0.0, 1000.0)
  match each(0..3) {
    0 => _ = layout.place(falling, 30.0)
    1 => layout.avoid_area(Area { left: 88.0, top: 88.0, right: 112.0, bottom: 112.0 })
    else => layout.avoid_line([point(0.0, 200.0), point(200.0, 0.0)])
  }

  expect layout.place(falling, 30.0)?.at == point(60.0, 60.0)
}

test "a label is on the part of its line that's shown" {
  var layout = Layout(100.0, 1000.0)
  expect layout.place(falling, 30.0)?.at == point(150.0, 150.0)
  expect layout.place([point(0.0, 0.0), point(90.0, 90.0)], 30.0) is none
}

test "a label goes on a slope and not on a stop, and has a place however crowded it is" {
  var layout = Layout(0.0, 1000.0)
  for _ in 0..20 {
    expect layout.place([point(0.0, 0.0), point(500.0, 0.0), point(510.0, 10.0)], 30.0)?.degrees
      == 45.0
  }
}

test "a label that has to be inside an area moves to where it is, or is left out" {
  var layout = Layout(0.0, 1000.0)
  lower = Area { left: 0.0, top: 100.0, right: 1000.0, bottom: 200.0 }
  expect layout.place(falling, 30.0, inside: lower)?.at == point(140.0, 140.0)
  expect layout.place(falling, 130.0, inside: lower) is none
}

test "a label is nudged off the words in a margin, just far enough to be on the plot" {
  var layout = Layout(100.0, 200.0)
  layout.avoid_margin(Area { left: 0.0, top: 0.0, right: 90.0, bottom: 100.0 })
  layout.avoid_margin(Area { left: 210.0, top: 0.0, right: 300.0, bottom: 100.0 })
  (from, to, middle) = each((0.0, 110.0, 130.0), (190.0, 300.0, 170.0))
  label = layout.place([point(from, 50.0), point(to, 50.0)], 57.0) else panic("it's on the plot")
  expect label.at.x + label.nudge == middle
  expect layout.place([point(from, 200.0), point(to, 200.0)], 57.0)?.nudge == 0.0
}

test "a nudge moves a label's words across the page, and not its line" {
  upright = Label { at: point(10.0, 20.0), degrees: 90.0 }
  start = "<g transform='translate(10 20) rotate(90)'><text class='number' fill='red'"
  expect upright.draw("A", "red", "number").text() == start + " y='-4'>A</text></g>\n"
  expect Label { ..upright, nudge: 5.0 }.draw("A", "red", "number").text()
    == start + " x='0' y='-9'>A</text></g>\n"
}
