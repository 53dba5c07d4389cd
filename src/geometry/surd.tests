test "numbers are ordered by their value" {
  rising = [Surd(-1), Surd(1, -1), Surd(0), Surd(3, -2), Surd(-1, 1), Surd(1), Surd(0, 1), Surd(2)]
  for i, x in rising {
    for j, y in rising { expect x.is_below(y) == (i < j) }
  }
}

test "numbers that floats can't tell apart are still ordered" {
  // 768398401² is 2 × 543339720² + 1, and 318281039² is 2 × 225058681² - 1.
  expect Surd(768_398_401).approximately() - Surd(0, 543_339_720).approximately() < 0.000001
  expect Surd(0, 543_339_720).is_below(Surd(768_398_401))
  expect Surd(318_281_039).is_below(Surd(0, 225_058_681))
}

test "small numbers are ordered as floats order them" (a: i8, b: i8, c: i8, d: i8) {
  (x, y) = (Surd { halves: a, root_halves: b }, Surd { halves: c, root_halves: d })
  expect x.is_below(y) == (x.approximately() < y.approximately())
}

test "a number reads back from its text" (halves: i16, root_halves: i16) {
  number = Surd { halves, root_halves }
  expect Surd.read("{number}") == number
}

test "how numbers are written" {
  expect "{Surd(0)} {Surd(0, -1)} {Surd(2, 1)}" == "0 -√2 2+√2"
  expect "{Surd { halves: -1, root_halves: -3 }}" == "-0.5-1.5√2"
  expect Surd.read("1+2r2") == Surd(1, 2)
}

test "text that isn't an exact number is refused" {
  text =
    each("", "1.41", "1+", "1+2", "1+-√2", "√3", ".5", "1.5.5", "√2+1", " 1", "é√2", "9999999999")
  expect Surd.read(text) is none
}

test "no text makes the reader panic" (text: Text) { _ = Surd.read(text + each("", "√2")) }
