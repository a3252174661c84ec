import system { FakeLog, FakeStdout }

test "the tour prints the known answers" {
  var stdout = FakeStdout.new()
  code = with Console = edit stdout, Log = FakeLog.new() { main() }
  expect code == 0
  expect stdout.out.utf8_lossy() == """
    Poker hands: 2598960
    Bridge deals: 53644737765488792839237440000
      which is 2^9 3^3 5^4 7^4 17^3 19^2 23^2 29^1 31^1 37^1 41^1 43^1 47^1
      in 40 digits: 53644737765488792839237440000
      and in 20: the value is too large for the limit in digits, which is 20
    Chance that each player has an ace: 2197/20825
    C(10^18, 3): 166666666666666666166666666666666667000000000000000000
    Zeros at the end of (10^18)!: 249999999999999995
    7 divides C(10^18, 10^17): true
    C(2000000, 1000000) mod 10^9 + 7: 192151600
    (10^18)! is refused: the work needs a number of more than max_bits, which is 10000
    Derangements of 20: 895014631192902121
    (10^18)! + (10^18 + 1)! is (10^18)! times 1000000000000000002
    A chance of one ace each, mod 10^9 + 7: 156254503
      and mod 35: there's no residue, as 5 divides the denominator and the modulus
    C(2^60 - 1, 4 * 10^17) mod 2: 1
    Apéry number 1009, mod 1009^3: 5

    """
}
