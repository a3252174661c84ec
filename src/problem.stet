// The ways in which the package's calls can fail. factorials.stet says what each case means.

pub type Problem =
  | division_by_zero
  | power_overflow
  | not_prime(Int)
  | zero
  | not_whole
  | too_large(Int)
  | no_residue(Int)
  | too_many_digits(Int)

Problem is Shown {
  fn text(self) -> Text {
    match self {
      :division_by_zero => "the formula divides by zero"
      :power_overflow => "a number is raised to a power that doesn't fit in an Int"
      :not_prime(n) => "{n} isn't a prime"
      :zero => "the value is zero, which has no prime exponents"
      :not_whole => "the value isn't a whole number"
      :too_large(max_bits) => "the work needs a number of more than max_bits, which is {max_bits}"
      :no_residue(prime) => "there's no residue, as {prime} divides the denominator and the modulus"
      :too_many_digits(max_digits) =>
        "the value is too large for the limit in digits, which is {max_digits}"
    }
  }
}
