// All the luck in the game. It's worked out from the game's seed, so a reload can't change it.
import random
import ./people { Person }

pub type Seed = u32

// Where a piece of luck falls, from the worst at -1,000 to the best at 1,000.
pub type Luck = Int where -1000 <= it <= 1000

// Each person has their own luck for each occasion. It's more often middling than extreme.
pub fn luck(seed: Seed, person: Person, occasion: Int) -> Luck {
  var rng = random.stream(seed, occasion * Person.all.size + Int(person))
  rng.below(1001) - rng.below(1001)
}

// The amount, moved by luck, and by at most `spread` parts in a thousand.
pub fn vary(amount: Int, luck: Luck, spread: u8) -> Int {
  require amount >= 0
  claim (result - amount).abs() * 1000 <= amount * spread

  amount + amount * spread * luck / 1_000_000
}

expect vary(200_000, 1000, 10) == 202_000
expect vary(200_000, -500, 10) == 199_000

test "luck repeats for one occasion, and differs between seeds, people and occasions" {
  expect luck(7, :ada, 3) == luck(7, :ada, 3)
  expect Set.of([luck(7, :ada, 3), luck(8, :ada, 3), luck(7, :mei, 3), luck(7, :ada, 4)]).size == 4
}

test "luck evens out" {
  expect List.filled_by(2000, occasion => luck(1, :ada, occasion)).sum().abs() < 2000 * 30
}
