// The region of each genotype on one plate, drawn from that plate's controls.
import ./dyes { Share, whole }
import ./genotype { Genotype }

// The shares from low to high, including both.
pub data Span { low: Share, high: Share } where low <= high

pub fn Span.has(self, share: Share) -> Bool { @low <= share <= @high }

// Returns the narrowest span that has all the shares.
pub fn Span.around(shares: [Share]) -> Span? {
  claim (result is none) == shares.is_empty()
  claim if result is some(span) {
    shares.has(span.low) and shares.has(span.high) and every share in shares { span.has(share) }
  }

  Span { low: try shares.min(), high: try shares.max() }
}

pub data Spans { aa: Span, ab: Span, bb: Span }

pub fn Spans.of(self, genotype: Genotype) -> Span {
  match genotype {
    :aa => @aa
    :ab => @ab
    :bb => @bb
  }
}

// Controls that are closer than five percentage points count as overlapping. A plate may have just
// one control of each genotype, and noise alone would keep those from being equal.
pub const min_gap = 500

// The controls that should have less HEX don't lie clearly below those that should have more.
pub data Overlap { lower: Genotype, upper: Genotype }

pub type Regions { pub readonly controls: Spans }
  claim @controls.aa.high + 500 <= @controls.ab.low
  claim @controls.ab.high + 500 <= @controls.bb.low

pub fn Regions.draw(controls: Spans) -> Regions {
  claim succeeds
    == (controls.aa.high + 500 <= controls.ab.low and controls.ab.high + 500 <= controls.bb.low)
  claim if succeeds { result.controls == controls }

  if controls.ab.low - controls.aa.high < min_gap { fail Overlap { lower: :aa, upper: :ab } }
  if controls.bb.low - controls.ab.high < min_gap { fail Overlap { lower: :ab, upper: :bb } }
  Regions { controls }
}

// A region covers its controls and a third of the gap to each neighbor's, which leaves the middle
// third to neither. AA and BB have no neighbor on their outer sides.
pub fn Regions.of(self, genotype: Genotype) -> Span {
  Spans { aa, ab, bb } = @controls
  lower_margin = (ab.low - aa.high) / 3
  upper_margin = (bb.low - ab.high) / 3
  match genotype {
    :aa => Span { low: 0, high: aa.high + lower_margin }
    :ab => Span { low: ab.low - lower_margin, high: ab.high + upper_margin }
    :bb => Span { low: bb.low - upper_margin, high: whole }
  }
}

// Returns none for a share that's between regions.
pub fn Regions.genotype_at(self, share: Share) -> Genotype? {
  claim every genotype: Genotype { (result == genotype) == @of(genotype).has(share) }

  // A sample that's among a genotype's controls gets that genotype.
  claim every genotype: Genotype {
    if @controls.of(genotype).has(share) { result == genotype }
  }

  // The called genotype's controls are always the nearest.
  claim if result is some(called) {
    every other: Genotype {
      other == called
        or distance(@controls.of(called), share) < distance(@controls.of(other), share)
    }
  }

  claim (result is none)
    == (is_in_doubt(@controls.aa, @controls.ab, share)
      or is_in_doubt(@controls.ab, @controls.bb, share))

  if @of(:aa).has(share) { return :aa }
  if @of(:ab).has(share) { return :ab }
  if @of(:bb).has(share) { return :bb }
  none
}

spec fn distance(span: Span, share: Int) -> Int { max(max(span.low - share, share - span.high), 0) }

// Whether a share lies between two spans, and isn't at least twice as near to one as to the other.
spec fn is_in_doubt(lower: Span, upper: Span, share: Int) -> Bool {
  2 * (share - lower.high) > upper.low - share and 2 * (upper.low - share) > share - lower.high
}
