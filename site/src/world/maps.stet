// The maps that are dealt, by their seeds.

// These are the fair ones among the first hundred. Finding that out takes a week's play for each,
// so it's done ahead of time, and maps.tests does it again.
pub const fair_seeds: List<Int> = [
  1, 10, 14, 16, 25, 26, 27, 29, 31, 32, 33, 43, 45, 46, 47, 52, 58, 64, 65, 68, 69, 70, 78, 81, 82,
  88, 90, 95,
]

pub type FairSeed = Int where fair_seeds.has(it)

pub const first: FairSeed = 1

// The map that's dealt next. The first follows the last.
pub fn after(seed: Int) -> FairSeed {
  // So none comes again until all have been dealt.
  claim every k, dealt in fair_seeds {
    if dealt == seed { result == fair_seeds[(k + 1) % fair_seeds.size] }
  }

  place = fair_seeds.find(seed) else panic("only a fair map is ever played")
  fair_seeds[(place + 1) % fair_seeds.size]
}
