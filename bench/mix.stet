// Times a mix of counting jobs, as an ordinary caller would write them. Each job prints a digest of
// its answers, and logs its time. With arguments, only the jobs that they name are run.

import big { Integer }
import factorials { Formula, binomial, factorial, integer, ratio }
import random

const no_limit = Int.max_value()

type Job =
  | factorial
  | central
  | sparse
  | multinomial
  | remainder
  | binomials
  | racah
  | cubes
  | chain

fn run(job: Job) -> u64 {
  match job {
    :factorial => digest(factorial(20_000_000).expand(no_limit))
    :central => digest(binomial(200_000_000, 100_000_000).expand(no_limit))
    :sparse => digest(binomial(10.pow(12), 1_000_000).expand(no_limit))
    :multinomial => digest(ratio([20_000_000], List.filled(100, 200_000)).expand(no_limit))
    :remainder => u64(binomial(4_000_000_000, 2_000_000_000).remainder((1 << 61) - 1))
    :binomials => small_binomials()
    :racah => racah_sums()
    :cubes => {
      terms = List.filled_by(500_001, k => binomial(500_000, k).pow(3))
      digest(factorials.sum(terms, no_limit).expand(no_limit))
    }
    :chain => {
      var product = integer(1)
      for k in 0..20_000 { product = product.times(integer(7 * k + 3)) }
      digest(product.expand(no_limit))
    }
  }
}

fn small_binomials() -> u64 {
  var rng = random.new(1), total: u64 = 0
  for _ in 0..200_000 {
    n = rng.below(2001)
    formula = binomial(n, rng.below(n + 1))
    total = mixed(total, digest(formula.expand(no_limit)))
    total = mixed(total, u64(formula.trailing_zeros()))
    total = mixed(total, u64(formula.remainder(1_000_000_007)))
  }

  total
}

fn racah_sums() -> u64 {
  var rng = random.new(2), total: u64 = 0, count = 0
  while count < 30_000 {
    var j = [0; 6]
    for edit argument in j { argument = 20 + rng.below(81) }

    // The symbol is zero unless each of its four triads makes a triangle, and then it has terms.
    terms = racah_terms(j)
    if terms.is_empty() { continue }
    total = mixed(total, digest(factorials.sum(terms, no_limit).expand(no_limit)))
    count += 1
  }

  total
}

fn racah_terms(j: [Int; 6]) -> List<Formula> {
  triads = [j[0] + j[1] + j[2], j[0] + j[4] + j[5], j[3] + j[1] + j[5], j[3] + j[4] + j[2]]
  quads = [j[0] + j[1] + j[3] + j[4], j[1] + j[2] + j[4] + j[5], j[2] + j[0] + j[5] + j[3]]
  first = max(max(triads[0], triads[1]), max(triads[2], triads[3]))
  last = min(min(quads[0], quads[1]), quads[2])

  var terms = List<Formula>()
  for t in first..=last {
    below: [factorials.Natural; 7] = [
      t - triads[0],
      t - triads[1],
      t - triads[2],
      t - triads[3],
      quads[0] - t,
      quads[1] - t,
      quads[2] - t,
    ]

    terms.push(ratio([t + 1], below).times(integer(if t % 2 == 0 { 1 } else { -1 })))
  }

  terms
}

fn mixed(total: u64, word: u64) -> u64 { total.rotate_left(7) +% word }

fn digest(n: Integer) -> u64 {
  var total = u64(n.negative)
  for limb in n.magnitude.limbs { total = mixed(total, limb) }
  total
}

fn main() -> u8 {
  var jobs = List<Job>()
  for name in Env.args() {
    job = Job.from_name(name) else {
      Log.line("there's no job called {name}")
      return 2
    }

    jobs.push(job)
  }

  if jobs.is_empty() { jobs.extend(Job.all) }
  for job in jobs {
    start = Clock.monotonic()
    answer = run(job)
    Log.line("{job} took {(Clock.monotonic() - start).ms()} ms")
    Console.print("{job.name}: {answer.hex(16)}")
  }

  0
}
