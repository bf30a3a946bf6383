// Simulated annealing makes random changes, and keeps a costly one less and less often as it cools.
// This is what the two searches that use it have in common: banking.stet and sharing.stet.
//
// Each gives a stage a fixed amount of work. Counting work and not time gives the same image on any
// machine.
import random

pub const stages = 50

// Temperatures are in words. At this one, a change that costs a word is hardly ever kept.
const last_temperature = 0.1

// The temperature starts at `first`, and falls by the same ratio at each stage.
pub fn temperature(first: F64, stage: Size) -> F64 {
  first * (last_temperature / first).pow(F64(stage) / F64(stages - 1))
}

// Whether to keep a change that adds `extra_words`.
pub fn accepts(extra_words: Int, heat: F64, edit rng: random.Rng) -> Bool {
  extra_words <= 0 or rng.chance((-F64(extra_words) / heat).exp())
}
