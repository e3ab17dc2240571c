// Why measuring a run of one color once comes to the same as measuring each of its samples.
part of design

proof fn runs_add_up(runs: [Run], samples: [Pixel], palette: Palette, card: Shade) {
  spec chunks = samples.chunks_by(sample => sample.color)

  require runs.size == chunks.size
  require every index, chunk in chunks {
    runs[index].size == chunk.size
      and identical(runs[index].shade, palette.shade_of(chunk[0].color))
  }

  claim runs.sum(run => run.size * distance_by_rule(run.shade, card))
    == samples.sum(sample => distance_by_rule(palette.shade_of(sample.color), card))

  if samples.size > 0 {
    first = runs[0]
    runs_add_up(runs[1..], samples[first.size..], palette, card)

    // A run has one color, so each of its samples adds the same amount.
    prove every sample in samples[..first.size] { sample.color == samples[0].color }
    prove every n in 0..=first.size {
      samples[..n].sum(sample => distance_by_rule(palette.shade_of(sample.color), card))
        == n * distance_by_rule(first.shade, card)
    }
  }
}
