import ./samples { bar, star, stars_and_bars }
import ./design { Design }
import ./geometry/shapes { rectangle }
import ./placement { Placement }

// The picture once these are laid. A unit is 800/6 pixels, and the wall is a unit thick.
fn drawn_after(placements: [Placement]) -> Text {
  var game = Game(stars_and_bars(), 1)
  game.join("ann")
  for placement in placements {
    _ = game.lay("ann", placement, placement.cut(), Moment.epoch())
  }

  draw(game)
}

test "each tile has its number in its middle, dark on honey and light on blue" {
  svg = drawn_after([bar(3, 1, 90)])
  expect svg.contains(
    `<text x='333.33' y='466.67' dy='0.35em' font-size='28.00' fill='#000000'>0</text>`
  )
  expect svg.contains(
    `<text x='466.67' y='400.00' dy='0.35em' font-size='28.00' fill='#ffffff'>1</text>`
  )
}

test "a number's ink goes by how bright its tile looks" {
  expect ink_on(each("#ffffff", "#00FF00", "#ffff00", "#808080")) == "#000000"
  expect ink_on(each("#000000", "#0000FF", "#aa0000", "#666666")) == "#ffffff"
}

test "a longer number is set smaller, to stay inside a small tile" {
  sizes = [9, 99, 999].map(number => font_size("{number}", radius: 5.0).to_fixed(1))
  expect sizes == ["7.1", "5.2", "3.9"]
}

test "dead edges are drawn unlike open ones, and unlike a ring that has scored" {
  svg = drawn_after([bar(0, 0), bar(3, 0, 90), bar(3, 3, 180), bar(0, 3, 270), star(3, 1)])
  dead = "stroke='#9b1fff' stroke-width='5'/>"
  expect svg.count(dead) == 4 and svg.contains("points='533.33,666.67 666.67,666.67' {dead}")
  expect svg.count("stroke='#6b5b45' stroke-dasharray='5 5'/>") == 7
  expect svg.count("stroke='#b3261e' stroke-width='4'/>") == 1
}

test "lines are thinner where tiles are small, so that they don't cover the numbers" {
  // A star is 8 pixels.
  svg = draw(Game(Design { ..stars_and_bars(), frame: rectangle(98, 98) }, 1))
  expect svg.count(`stroke-width="0.5"`) == 2 and svg.contains("stroke-dasharray='1.25 1.25'")
}
