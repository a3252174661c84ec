// Returns a float in whole numbers of 2^-60, which is exact but for the smallest.
fn scaled(x: F64) -> i128 {
  (x * F64(1 << 60)).round().to_int() else panic("it's at most 1")
}

test "each root is on the circle, and its square is its parent's root or minus that" {
  for node in 2..node_count {
    (re, im) = (scaled(real[node]), scaled(imaginary[node]))

    // An error of 0.8 * 2^-53 in a root is twice that in a square.
    expect ((re * re + im * im) / (1 << 60) - (1 << 60)).abs() <= 205
    sign = if node % 2 == 0 { 1 } else { -1 }
    off_re = (re * re - im * im) / (1 << 60) - sign * scaled(real[node / 2])
    off_im = 2 * re * im / (1 << 60) - sign * scaled(imaginary[node / 2])
    expect off_re * off_re + off_im * off_im <= 308 * 308
  }

  expect real[1] == 0.5.sqrt() and imaginary[1] == 0.5.sqrt()
}
