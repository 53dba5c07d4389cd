// Exact numbers of the form a + b√2. Every corner of a pattern whose angles are multiples of 45°
// has such coordinates, so nothing is ever rounded.
part surd_lemmas

// The number (halves + root_halves·√2) / 2. It counts halves because a diagonal of length 1 goes
// √2/2 across. As √2 is irrational, two Surds are the same number just when they're `==`.
pub data Surd { halves: Int = 0, root_halves: Int = 0 }

// The number whole + roots·√2.
pub fn Surd.new(whole: Int, roots: Int = 0) -> Surd {
  Surd { halves: 2 * whole, root_halves: 2 * roots }
}

pub fn Surd.plus(self, other: Surd) -> Surd {
  Surd { halves: @halves + other.halves, root_halves: @root_halves + other.root_halves }
}

pub fn Surd.minus(self, other: Surd) -> Surd {
  Surd { halves: @halves - other.halves, root_halves: @root_halves - other.root_halves }
}

pub fn Surd.negated(self) -> Surd { Surd {}.minus(self) }

pub fn Surd.has_terms_within(self, limit: Int) -> Bool {
  -2 * limit <= @halves <= 2 * limit and -2 * limit <= @root_halves <= 2 * limit
}

// A Surd's value, for claims to use. Its terms have no limit, so its sums can't overflow.
pub spec data Value { halves: Int, root_halves: Int }

pub spec fn Surd.value(self) -> Value { Value { halves: @halves, root_halves: @root_halves } }

pub spec fn Value.plus(self, other: Value) -> Value {
  Value { halves: @halves + other.halves, root_halves: @root_halves + other.root_halves }
}

pub spec fn Value.minus(self, other: Value) -> Value {
  Value { halves: @halves - other.halves, root_halves: @root_halves - other.root_halves }
}

pub spec fn Value.is_below(self, other: Value) -> Bool {
  is_positive(other.halves - @halves, other.root_halves - @root_halves)
}

pub spec fn Value.is_at_most(self, other: Value) -> Bool { not other.is_below(self) }

// Whether a + b√2 is above zero. Where the terms have opposite signs, their squares decide.
pub spec fn is_positive(a: Int, b: Int) -> Bool {
  opaque
  if a > 0 { b >= 0 or a * a > 2 * b * b } else { b > 0 and 2 * b * b > a * a }
}

pub fn Surd.is_below(self, other: Surd) -> Bool {
  claim result == @value().is_below(other.value())

  a = i128(other.halves - @halves)
  b = i128(other.root_halves - @root_halves)
  if a > 0 { b >= 0 or a * a > 2 * b * b } else { b > 0 and 2 * b * b > a * a }
}

pub fn Surd.lesser(self, other: Surd) -> Surd {
  if other.is_below(self) { other } else { self }
}

pub fn Surd.greater(self, other: Surd) -> Surd {
  if @is_below(other) { other } else { self }
}

// This rounds, so it's only for drawing.
pub fn Surd.approximately(self) -> F64 { (F64(@halves) + F64(@root_halves) * F64(2).sqrt()) / 2.0 }

// Of two different numbers, just one is the lower, however close they are.
pub proof fn no_difference_is_lost(x: Surd, y: Surd) {
  claim if x == y { not x.is_below(y) } else { x.is_below(y) != y.is_below(x) }

  one_is_lower(x.value(), y.value())
}

// Numbers are sent as text, such as "3", "-0.5√2" or "1.5+2√2".
pub Surd is Shown, FromText {
  misfit = "must be an exact number such as 3, 0.5√2 or 1.5-2r2"

  fn text(self) -> Text {
    if @root_halves == 0 { return halves_text(@halves) }
    whole = if @halves == 0 { "" } else { halves_text(@halves) }
    sign = if @root_halves < 0 { "-" } else if @halves == 0 { "" } else { "+" }
    roots = if @root_halves.abs() == 2 { "" } else { halves_text(@root_halves.abs()) }
    "{whole}{sign}{roots}√2"
  }

  // "r2" may stand for "√2".
  fn read(text: Str) -> Surd? {
    terms = text.strip_suffix("√2")
      else text.strip_suffix("r2")
      else return Surd { halves: try read_halves(text) }

    sign_at = terms.bytes.find_last_where(byte => byte is '+' | '-') else 0
    halves = if sign_at == 0 { 0 } else { try read_halves(terms[..sign_at]) }
    root_halves = match terms[sign_at..] {
      "" | "+" => 2
      "-" => -2
      else => try read_halves(terms[sign_at..])
    }

    Surd { halves, root_halves }
  }
}

fn halves_text(halves: Int) -> Text {
  "{if halves < 0 { "-" } else { "" }}{halves.abs() / 2}{if halves % 2 == 0 { "" } else { ".5" }}"
}

// A game can't get this far from where it may start, and sums of such numbers are far from
// overflowing.
const largest_term = 2_000_000_000

// Reads a whole number or one that ends in ".5", and returns twice that.
fn read_halves(text: Str) -> Int? {
  whole = try text.trim_suffix(".5").to_int()
  if not (-largest_term <= whole <= largest_term) { return none }
  half = if not text.ends_with(".5") { 0 } else if text.starts_with("-") { -1 } else { 1 }
  2 * whole + half
}
