// Volumes and bag counts. The arithmetic is exact, in whole numbers of any size. Only pi and the
// final count are rounded, and both go up.
import big { Integer }
import ./design { BagVolume, Diameter, Length, Percent, Span, Units }

type Ratio = Decimal(18)

// Pi is 3.141592653589793238462..., so this is just above it.
const pi_rounded_up: Ratio = 3.141592653589793239

// An exact volume, as (outer diameter squared - inner diameter squared) x height, with each length
// in millionths. The factor of pi / 4 is left until it's rounded.
pub data Volume { measure: Integer }

pub fn Volume.zero() -> Volume { Volume { measure: Integer.from_int(0) } }

pub fn Volume.plus(self, other: Volume) -> Volume {
  claim result.measure.value() == @measure.value() + other.measure.value()

  Volume { measure: @measure.add(other.measure) }
}

// The volume between two diameters. With an `inner` of 0, that's the whole hole.
pub fn ring(span: Span, outer: Diameter, inner: Length) -> Volume {
  claim result.measure.value()
    == (outer.units * outer.units - inner.units * inner.units) * (span.bottom - span.top).units

  height = span.bottom - span.top
  Volume { measure: squared(outer).sub(squared(inner)).mul_int(height.units) }
}

fn squared(length: Length) -> Integer { Integer.from_int(length.units).mul_int(length.units) }

// Whether this many bags hold pi / 4 x `measure`, and the waste on top. It's that inequality with
// the fractions cleared, and takes none of its numbers from the code.
pub spec fn is_enough(
  bags: Int,
  measure: Int,
  units: Units,
  size: BagVolume,
  waste: Percent,
) -> Bool {
  million = 1_000_000
  scale = match units {
    :us => 12 * 12
    :metric => 1000
  }

  bags * size.units * 4 * scale * million * million * (100 * million) * 1_000_000_000_000_000_000
    >= measure * 3_141_592_653_589_793_239 * (100 * million + waste.units)
}

// Returns the fewest bags that hold the volume and the waste.
pub fn Volume.bags(self, units: Units, size: BagVolume, waste: Percent) -> Integer {
  claim is_enough(result.value(), @measure.value(), units, size, waste)
  claim not is_enough(result.value() - 1, @measure.value(), units, size, waste)

  all: Percent = 100
  needed =
    @measure.mul_int(pi_rounded_up.units).mul(Integer.from_int(all.units).add_int(waste.units))

  // The measure is in millionths cubed and the size in millionths, which leaves 12 places to make
  // up. Pi has 18 more.
  one_bag = Integer.from_int(size.units)
    .mul_int(4 * units.scale)
    .mul_int(1_000_000_000_000)
    .mul_int(1_000_000_000_000_000_000)
    .mul_int(all.units)
  needed.div_rounded(one_bag, :ceiling) else panic("a bag's volume is above 0")
}

// Returns the volume and the waste in hundredths of a cubic foot or a liter, rounded up.
pub fn Volume.hundredths(self, units: Units, waste: Percent = 0) -> Integer {
  claim is_enough(result.value(), @measure.value(), units, 0.01, waste)
  claim not is_enough(result.value() - 1, @measure.value(), units, 0.01, waste)

  @bags(units, 0.01, waste)
}
