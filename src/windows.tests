test "the bands cover every number, in order" {
  expect last_in_band(band_count - 1) == Int.max_value()
  for band in 0..band_count - 1 {
    last = last_in_band(band)
    expect band_of(last) == band and band_of(last + 1) == band + 1
  }
}
