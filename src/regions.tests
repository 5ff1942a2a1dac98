fn spans(aa: (Share, Share), ab: (Share, Share), bb: (Share, Share)) -> Spans {
  Spans {
    aa: Span { low: aa.0, high: aa.1 },
    ab: Span { low: ab.0, high: ab.1 },
    bb: Span { low: bb.0, high: bb.1 },
  }
}

test "the middle third of each gap is left uncalled" {
  regions = Regions.draw(spans((500, 1000), (4000, 4500), (6000, 9000)))
  expect regions.genotype_at(each(0, 2000)) == :aa
  expect regions.genotype_at(each(2001, 2999, 5001, 5499)) is none
  expect regions.genotype_at(each(3000, 5000)) == :ab
  expect regions.genotype_at(each(5500, 10_000)) == :bb
}

test "controls have to be five points apart" {
  expect Regions.draw(spans((0, 0), (500, 500), (1000, 1000))).genotype_at(250) is none
  expect Regions.draw(spans((0, 1), (500, 500), (1000, 1000))) fails Overlap { lower: :aa, .. }
  expect Regions.draw(spans((0, 0), (500, 501), (1000, 1000))) fails Overlap { upper: :bb, .. }
}

test "controls that were swapped are refused, though they're far apart" {
  expect Regions.draw(spans((9000, 9500), (5000, 5000), (0, 500))) fails Overlap { .. }
}

expect Span.around([30, 10, 20]) == Span { low: 10, high: 30 }
expect Span.around([]) is none
