// Proves that the gate law never reaches the cap in `Gate.volume`.
part of gate

// The limits are a plan's, with room for rounding. An opening or a depth under 1e-20 m is left out,
// since the law's products may underflow there.
pub proof fn flow_is_under_the_cap(gate: Gate, high: F64, low: F64) {
  require 0.0 <= gate.width <= 200.0, gate.opening >= 1e-20, gate.sill.abs() <= 1e8
  require 1e-20 <= high - gate.sill <= 20.1, -1e8 <= low < high

  claim 0.0 <= gate.flow(high, low) < F64(max_flow)

  (head, tail) = (high - gate.sill, low - gate.sill)
  jet = gate.jet_depth(head)
  driving_head_is_limited(head, tail, jet)
  rate_is_limited(gate.width, head, jet, driving_head(head, tail, jet))
}

proof fn rate_is_limited(width: F64, head: F64, jet: F64, driving: F64) {
  require 0.0 <= width <= 200.0, 0.0 <= head <= 20.1, 0.0 <= jet <= 0.611 * head
  require 0.0 <= driving <= 4.01 * (head - jet)

  claim (width * jet * (2.0 * gravity * driving).sqrt()).abs() <= 99_000.0
}

proof fn driving_head_is_limited(head: F64, tail: F64, jet: F64) {
  require 1e-20 <= head <= 20.1, 1e-21 <= jet <= contraction * head, -1e9 <= tail <= head

  claim 0.0 <= driving_head(head, tail, jet) <= 4.01 * (head - jet)

  jump_is_between_jet_and_head(head, jet)
  limit = drowning_depth(head, jet)
  if tail > limit {
    lift = jet / (contraction * head)
    submergence = (tail - limit) / (head - limit)
    prove 0.0 <= lift <= 1.0
    prove 0.0 <= submergence <= 1.01
    guess_covers_the_jet(head, jet, submergence, lift)
    guess = jet + (head - jet) * submergence * (1.0 - lift * lift)
    recovery_is_limited(tail, jet, guess)
    recovered_share = 4.0 * jet * (1.0 - jet / tail) / (tail + guess)
    prove identical(driving_head(head, tail, jet), (head - tail) / (1.0 - recovered_share))
    quotient_is_limited(head - tail, head - jet, recovered_share)
  }
}

proof fn quotient_is_limited(fall: F64, most: F64, share: F64) {
  require 0.0 <= fall <= most, 1e-21 <= most <= 21.0, 0.0 <= share <= 0.75

  claim 0.0 <= fall / (1.0 - share) <= 4.01 * most
}

proof fn jump_is_between_jet_and_head(head: F64, jet: F64) {
  require 1e-20 <= head <= 20.1, 1e-21 <= jet <= 0.611 * head

  claim jet <= drowning_depth(head, jet) <= 0.99 * head
}

proof fn guess_covers_the_jet(head: F64, jet: F64, submergence: F64, lift: F64) {
  require 1e-20 <= head <= 20.1,
    1e-21 <= jet <= head,
    0.0 <= lift <= 1.0,
    0.0 <= submergence <= 1.01

  claim jet <= jet + (head - jet) * submergence * (1.0 - lift * lift) <= 100.0
}

proof fn recovery_is_limited(tail: F64, jet: F64, guess: F64) {
  require 1e-21 <= jet <= tail <= 20.1, jet <= guess <= 100.0

  claim 0.0 <= 4.0 * jet * (1.0 - jet / tail) / (tail + guess) <= 0.75

  ratio = jet / tail
  prove 0.0 <= ratio <= 1.0
  prove 0.0 <= 4.0 * ratio * (1.0 - ratio) <= 0.72 * (1.0 + ratio)
}
