// The two dye levels of a well, before and after its background is removed.

// Relative fluorescence units. They're exact, so a well that's on a boundary is always on it.
pub type Rfu = Decimal(3)

// Some plate readers subtract a baseline, so a raw level may be negative.
pub type RawLevel = Rfu where -1_000_000_000 <= it <= 1_000_000_000
pub type Level = Rfu where 0 <= it <= 2_000_000_000

// What the plate reader measured.
pub data Reading { fam: RawLevel, hex: RawLevel }

// What's left of a reading once the background is removed.
pub data Signal { fam: Level, hex: Level }

pub fn Reading.of(fam: F64, hex: F64) -> Reading? {
  Reading { fam: try RawLevel.of(try rounded(fam)), hex: try RawLevel.of(try rounded(hex)) }
}

pub fn Signal.of(fam: F64, hex: F64) -> Signal? {
  Signal { fam: try Level.of(try rounded(fam)), hex: try Level.of(try rounded(hex)) }
}

pub fn Signal.brightness(self) -> Rfu { @fam + @hex }

// A part of a well's brightness, in hundredths of a percent.
pub const whole = 10_000
pub type Share = Int where 0 <= it <= whole

// Returns HEX's share of the brightness, rounded down. It's low for AA and high for BB, however
// much DNA the well had.
pub fn Signal.hex_share(self) -> Share {
  require @brightness() > 0
  claim result * (@fam.units + @hex.units)
    <= @hex.units * 10_000
    < (result + 1) * (@fam.units + @hex.units)

  @hex.units * whole / @brightness().units
}

fn rounded(level: F64) -> Rfu? { Rfu.from_float(level, :half_even) }

expect Reading.of(-1.5, 2.00049) == Reading { fam: -1.5, hex: 2 }
expect Reading.of(0.0, 1.1e9) is none
expect Signal.of(-0.001, 0.0) is none
expect Signal { fam: 1, hex: 2 }.hex_share() == 6666
