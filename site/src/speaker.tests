import ./rules/tune { all_chimes }

test "the chimes fall through E, D, B, A and G" {
  semitones_above_a = all_chimes.map(chime => 12.0 * (hertz(chime) / 440.0).log2())
  for at, expected in [7.0, 5.0, 2.0, 0.0, -2.0] {
    expect (semitones_above_a[at] - expected).abs() < 0.01
  }
}
