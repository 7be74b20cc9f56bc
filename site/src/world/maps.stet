// The maps that are dealt, by their seeds.

// These are the fair ones among the first fifty. Finding that out takes a week's play for each,
// so it's done ahead of time, and maps.tests does it again.
pub const fair_seeds: List<Int> = [
  1, 5, 10, 11, 12, 13, 14, 15, 16, 17, 19, 20, 21, 22, 24, 25, 28, 29, 31, 32, 34, 37, 40, 42, 44,
  45, 46, 47, 49, 50,
]

pub type FairSeed = Int where fair_seeds.has(it)

pub const first: FairSeed = 1

// The map that's dealt next. The first follows the last.
pub fn after(seed: Int) -> FairSeed {
  // So none comes again until all have been dealt.
  claim every k, dealt in fair_seeds {
    if dealt == seed { result == fair_seeds[(k + 1) % fair_seeds.size] }
  }

  place = fair_seeds.find(seed) else panic("only a fair map is ever played")
  fair_seeds[(place + 1) % fair_seeds.size]
}
