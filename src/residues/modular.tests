type Modulus = Int where it >= 1

test "an inverse is found exactly when there is one" (n: u64, generated: Modulus) {
  for modulus in [u64(generated), 1, 1 << 62, (1 << 63) - 1] {
    if inverse(n, modulus) is some(found) {
      expect times(found, n, modulus) == 1 % modulus
    } else {
      expect n.gcd(modulus) > 1
    }
  }
}
