// Why the multiples of two lengths' least common multiple are just the times that they share.
part of boundaries

// Euclid's algorithm finds u and v for which u * a + v * b divides both numbers.
spec fn bezout(a: Int, b: Int) -> (Int, Int) {
  claim if a > 0 and b >= 0 { divides_both(result.0 * a + result.1 * b, a, b) }
  decreases max(b, 0)

  if b <= 0 { return (1, 0) }
  (u, v) = bezout(b, a % b)
  (v, u - a / b * v)
}

spec fn divides_both(d: Int, a: Int, b: Int) -> Bool { d > 0 and a % d == 0 and b % d == 0 }

proof fn divides_gcd(a: Length, b: Length, d: Int) {
  require divides_both(d, a, b)
  claim a.gcd(b) % d == 0
}

proof fn is_least_multiple(a: Length, b: Length, time: Millis) {
  claim (time % a == 0 and time % b == 0) == (time % (a * (b / a.gcd(b))) == 0)

  if time % a == 0 and time % b == 0 {
    (u, v) = bezout(a, b)
    d = u * a + v * b
    divides_gcd(a, b, d)

    // So a * b divides time * d, and with it time * gcd(a, b).
    prove time * d == a * b * (u * (time / b) + v * (time / a))
  }
}
