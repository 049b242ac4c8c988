// Exact shares of ancestry. Each generation halves a share, so every denominator is a power of two.
// It passes 64 bits after as many generations, so the numbers have no fixed size.
import big { Nat, power }

// This is numerator / 2^halvings, in its lowest terms.
pub type Fraction { pub readonly numerator: Nat, pub readonly halvings: Size }

pub fn Fraction.new(numerator: Nat, halvings: Size) -> Fraction {
  // Reducing a fraction doesn't change its value.
  claim result.numerator.value() * power(2, halvings)
    == numerator.value() * power(2, result.halvings)
  claim result.halvings == 0 or result.numerator.value() % 2 == 1

  var top = copy numerator, left = halvings
  while left > 0 and not top.is_odd() {
    top = top.shr(1)
    left -= 1
  }

  Fraction { numerator: top, halvings: left }
}

pub fn Fraction.zero() -> Fraction { Fraction.new(Nat.zero(), 0) }

pub fn Fraction.one() -> Fraction { Fraction.new(Nat.from_u64(1), 0) }

pub fn Fraction.is_zero(self) -> Bool { @numerator.is_zero() }

pub fn Fraction.half(self) -> Fraction { Fraction.new(@numerator, @halvings + 1) }

pub fn Fraction.add(self, other: Fraction) -> Fraction {
  halvings = max(@halvings, other.halvings)
  Fraction.new(@numerator_over(halvings).add(other.numerator_over(halvings)), halvings)
}

pub fn Fraction.is_above(self, other: Fraction) -> Bool {
  halvings = max(@halvings, other.halvings)
  @numerator_over(halvings).compare(other.numerator_over(halvings)) > 0
}

fn Fraction.numerator_over(self, halvings: Size) -> Nat { @numerator.shl(halvings - @halvings) }

// Returns the nearest whole number of parts, out of so many. A half rounds up.
pub fn Fraction.out_of(self, parts: u32) -> Int {
  doubled = @numerator.mul(Nat.from_u64(2 * u64(parts))).shr(@halvings)
  (Int(doubled.to_u64() else panic("a share is at most one")) + 1) / 2
}

pub fn Fraction.exact(self) -> Text {
  if @halvings == 0 { "{@numerator}" } else { "{@numerator}/{Nat.from_u64(1).shl(@halvings)}" }
}

// Only nothing is shown as 0%, and only the whole as 100%.
pub fn Fraction.percent(self) -> Text {
  tenths = @out_of(1000)
  if @halvings > 0 and tenths == 0 { return "<0.1%" }
  if @halvings > 0 and tenths == 1000 { return ">99.9%" }
  "{tenths / 10}.{tenths % 10}%"
}
