import ./samples { all_blue, blue, honey, stars_and_dominoes }
import ./design { Design }
import ./game { played_alone }
import ./geometry/shape { Shape, Side }
import ./geometry/shapes { rectangle }
import ./geometry/surd { Surd }

// A unit is 800/6 pixels here, and the wall is a unit thick.
test "each tile has its number in its middle, dark on honey and light on blue" {
  svg = draw(played_alone(stars_and_dominoes(), [blue("domino", 3, 1, 90)]))
  expect svg.contains(
    `<text x='333.33' y='466.67' dy='0.35em' font-size='28.00' fill='#000000'>0</text>`
  )
  expect svg.contains(
    `<text x='466.67' y='400.00' dy='0.35em' font-size='28.00' fill='#ffffff'>1</text>`
  )
}

test "a number's ink goes by how bright its tile looks" {
  expect ink_on(each("#ffffff", "#00FF00", "#ffff00", "#808080")) == "#000000"
  expect ink_on(each("#000000", "#0000FF", "#aa0000", "#666666")) == "#ffffff"
}

test "a longer number is set smaller, to stay inside a small tile" {
  sizes = [9, 99, 999].map(number => font_size("{number}", radius: 5.0).to_fixed(1))
  expect sizes == ["7.1", "5.2", "3.9"]
}

test "dead edges are drawn unlike open ones, and unlike a ring that has scored" {
  svg = draw(played_alone(stars_and_dominoes(), [
    blue("domino", 0, 0),
    blue("domino", 3, 0, 90),
    blue("domino", 3, 3, 180),
    blue("domino", 0, 3, 270),
    honey("star", 3, 1),
  ]))
  dead = "stroke='#9b1fff' stroke-width='5'/>"
  expect svg.count(dead) == 4 and svg.contains("points='533.33,666.67 666.67,666.67' {dead}")
  expect svg.count("stroke='#6b5b45' stroke-dasharray='5 5'/>") == 7
  expect svg.count("stroke='#b3261e' stroke-width='4'/>") == 1
}

test "lines are thinner where tiles are small, so that they don't cover the numbers" {
  // A star is 8 pixels.
  svg = draw(Game(Design { ..stars_and_dominoes(), frame: rectangle(98, 98) }, 1))
  expect svg.count(`stroke-width="0.5"`) == 2 and svg.contains("stroke-dasharray='1.25 1.25'")
}

// The numbers in the value of the first attribute that begins this way.
fn numbers_after(svg: Str, start: Str) -> List<F64> {
  rest = svg.cut_text(start).1 else panic("the picture has that attribute")
  value = rest.replace(`"`, "'").replace(",", " ")
  value.cut('\'').0.words().map(word => word.to_float() else panic("it's a number"))
}

// The frame's least and greatest pixel. Axis 0 is x, and 1 is y.
fn frame_span(svg: Str, axis: Int) -> (F64, F64) {
  pixels =
    numbers_after(svg, `<polygon points="`).chunks(2).map(pair => pair[axis]).sorted_by(it => it)
  (pixels[0], pixels[pixels.size - 1])
}

test "a small frame takes half of its picture, and its tile's number can be read" {
  square = Shape { sides: [Side { length: each(Surd(99, -70), Surd(1)), angle: 90 }], repeat: 4 }
  svg = draw(played_alone(all_blue(square, [("square", square)]), [blue("square", 0, 0)]))
  expect numbers_after(svg, `viewBox="`) == [0.0, 0.0, 800.0, 800.0]
  expect frame_span(svg, 0) == (200.0, 600.0)
  expect svg.contains("<text x='400.00' y='400.00' dy='0.35em' font-size='28.00'")
}

// From the least length to the greatest, with several near the thickness of the wall.
const lengths: List<Surd> = [
  Surd(577, -408),
  Surd(3, -2),
  Surd(1),
  Surd(0, 1),
  Surd(-97, 70),
  Surd(2),
  Surd(3),
  Surd(1000, 1000),
]

test "a frame of any size is centered, and takes at least half of its picture's longer side" {
  (angle, repeat) = each((90, 2), (45, 2), (135, 4))
  frame = Shape {
    sides: [
      Side { length: each(lengths), angle },
      Side { length: each(lengths), angle: 360 - 360 / repeat - angle },
    ],
    repeat,
  }

  svg = draw(Game(all_blue(frame, [("whole", frame)]), 1))
  size = numbers_after(svg, `viewBox="0 0 `)
  expect max(size[0], size[1]) == 800.0
  for axis, pixels in size {
    (low, high) = frame_span(svg, axis)
    expect low > 0.0 and (low + high - pixels).abs() < 0.02
    if pixels == 800.0 { expect high - low >= 400.0 }
  }
}
