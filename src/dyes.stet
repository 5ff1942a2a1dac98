// The two dye levels of a well, before and after its background is removed.

// Relative fluorescence units. They're exact, so a well that's on a boundary is always on it.
pub type Rfu = Decimal(3)

// Some plate readers subtract a baseline, so a raw level may be negative.
pub const min_raw_level: Rfu = -1_000_000_000
pub type RawLevel = Rfu where min_raw_level <= it <= 1_000_000_000
pub type Level = Rfu where 0 <= it <= 2_000_000_000

// What the plate reader measured.
pub data Reading { fam: RawLevel, hex: RawLevel }

pub fn Reading.total(self) -> Rfu { @fam + @hex }

// What the reader wrote for one dye. It leaves a cell empty if it couldn't read it, and writes OVER
// if it was too bright to measure.
pub type Dye = measured(RawLevel) | empty | over

pub fn Dye.of(level: F64) -> Dye? { :measured(try RawLevel.of(try rounded(level))) }

// A well's two cells.
pub data Cells { fam: Dye, hex: Dye }

pub fn Cells.has_over(self) -> Bool { @fam is :over or @hex is :over }

// Returns none if the well is unread.
pub fn Cells.reading(self) -> Reading? {
  claim (result is none) == (@fam is :empty | :over or @hex is :empty | :over)
  claim if result is some(read_as) {
    @fam == :measured(read_as.fam) and @hex == :measured(read_as.hex)
  }

  :measured(fam) = @fam else return none
  :measured(hex) = @hex else return none
  Reading { fam, hex }
}

// What's left of a reading once the background is removed.
pub data Signal { fam: Level, hex: Level }

pub fn Signal.of(fam: F64, hex: F64) -> Signal? {
  Signal { fam: try Level.of(try rounded(fam)), hex: try Level.of(try rounded(hex)) }
}

pub fn Signal.brightness(self) -> Rfu { @fam + @hex }

// A part of a well's brightness, in hundredths of a percent.
pub const whole = 10_000
pub type Share = Int where 0 <= it <= whole

// Returns HEX's share of the brightness, rounded down. It's low for AA and high for BB, however
// much DNA the well had.
pub fn Signal.hex_share(self) -> Share {
  require @brightness() > 0
  claim result * (@fam.units + @hex.units)
    <= @hex.units * 10_000
    < (result + 1) * (@fam.units + @hex.units)

  @hex.units * whole / @brightness().units
}

fn rounded(level: F64) -> Rfu? { Rfu.from_float(level, :half_even) }

expect Dye.of(-1.5) == :measured(-1.5) and Dye.of(2.00049) == :measured(2)
expect Dye.of(1.1e9) is none
expect Signal.of(-0.001, 0.0) is none
expect Signal { fam: 1, hex: 2 }.hex_share() == 6666
