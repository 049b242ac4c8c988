// Exact shares of ancestry. Each generation halves a share, so every denominator is a power of two.
// It passes 64 bits after as many generations, so the numbers have no fixed size.
import big { Nat, power }

// This is numerator / 2^halvings, in its lowest terms.
pub type Fraction { pub readonly numerator: Nat, pub readonly halvings: Size }

// How many parts it is, out of 2^depth. That's exact once `depth` is at least its halvings.
pub spec fn Fraction.parts(self, depth: Int) -> Int {
  @numerator.value() * power(2, depth - @halvings)
}

pub proof fn deeper_parts(part: Fraction, low: Int, high: Int) {
  require part.halvings <= low <= high
  claim part.parts(high) == part.parts(low) * power(2, high - low)

  big.exponents_add(2, low - part.halvings, high - low)
}

pub fn Fraction.new(numerator: Nat, halvings: Size) -> Fraction {
  // Reducing a fraction doesn't change its value.
  claim result.numerator.value() * power(2, halvings)
    == numerator.value() * power(2, result.halvings)
  claim result.halvings == 0 or result.numerator.value() % 2 == 1
  claim result.halvings <= halvings
  claim every depth: Size {
    if depth >= halvings {
      result.parts(depth) == numerator.value() * power(2, depth - halvings)
    }
  }

  var top = copy numerator, left = halvings
  while left > 0 and not top.is_odd() {
    top = top.shr(1)
    left -= 1
  }

  Fraction { numerator: top, halvings: left }
}

pub fn Fraction.zero() -> Fraction {
  claim result.numerator.value() == 0 and result.halvings == 0

  Fraction.new(Nat.zero(), 0)
}

pub fn Fraction.one() -> Fraction {
  claim result.numerator.value() == 1 and result.halvings == 0

  Fraction.new(Nat.from_u64(1), 0)
}

pub fn Fraction.is_zero(self) -> Bool { @numerator.is_zero() }

pub fn Fraction.half(self) -> Fraction {
  claim result.halvings <= @halvings + 1
  claim every depth: Size {
    if depth > @halvings { 2 * result.parts(depth) == @parts(depth) }
  }

  Fraction.new(@numerator, @halvings + 1)
}

pub fn Fraction.add(self, other: Fraction) -> Fraction {
  claim result.halvings <= max(@halvings, other.halvings)
  claim every depth: Size {
    if depth >= max(@halvings, other.halvings) {
      result.parts(depth) == @parts(depth) + other.parts(depth)
    }
  }

  halvings = max(@halvings, other.halvings)
  prove every depth: Size {
    if depth >= halvings {
      @parts(depth) + other.parts(depth)
        == (@parts(halvings) + other.parts(halvings)) * power(2, depth - halvings)
    }
  } by {
    deeper_parts(self, halvings, depth)
    deeper_parts(other, halvings, depth)
  }

  Fraction.new(@numerator_over(halvings).add(other.numerator_over(halvings)), halvings)
}

pub fn Fraction.is_above(self, other: Fraction) -> Bool {
  claim result
    == (@parts(max(@halvings, other.halvings)) > other.parts(max(@halvings, other.halvings)))

  halvings = max(@halvings, other.halvings)
  @numerator_over(halvings).compare(other.numerator_over(halvings)) > 0
}

fn Fraction.numerator_over(self, halvings: Size) -> Nat { @numerator.shl(halvings - @halvings) }

// Returns the nearest whole number of parts, out of so many. A half rounds up.
pub fn Fraction.out_of(self, parts: u32) -> Int {
  claim (2 * result - 1) * power(2, @halvings)
    <= 2 * parts * @numerator.value()
    < (2 * result + 1) * power(2, @halvings)

  doubled = @numerator.mul(Nat.from_u64(2 * u64(parts))).shr(@halvings)
  (Int(doubled.to_u64() else panic("a share is at most one")) + 1) / 2
}

pub fn Fraction.exact(self) -> Text {
  if @halvings == 0 { "{@numerator}" } else { "{@numerator}/{Nat.from_u64(1).shl(@halvings)}" }
}

// Only nothing is shown as 0%, and only the whole as 100%.
pub fn Fraction.percent(self) -> Text {
  tenths = @out_of(1000)
  if @halvings > 0 and tenths == 0 { return "<0.1%" }
  if @halvings > 0 and tenths == 1000 { return ">99.9%" }
  "{tenths / 10}.{tenths % 10}%"
}
