// The club's lifters, its gym and its money, and how it grows.
import json { Json }
import ./books { Books, prizes_in }
import ./chance { Seed }
import ./gear { Gear, Gym, needed_before }
import ./lifter { Lifter, rates_for }
import ./people { Person, founders }

// A recruit asks to join once the club has won this much in all.
pub data Recruit { person: Person, winnings: Int }

pub const recruits = [
  Recruit { person: :tomas, winnings: 400 },
  Recruit { person: :imani, winnings: 1800 },
  Recruit { person: :sigrid, winnings: 4500 },
]

pub data Club is Json { lifters: List<Lifter>, gym: Gym, books: Books }

// Nobody is in the club twice, no rival is in it, and everyone has the rates that the seed deals
// them.
pub spec fn Club.is_sound(self, seed: Seed) -> Bool {
  @lifters.all_distinct(lifter => lifter.person) and every lifter in @lifters {
    lifter.person.team == :ours and lifter.rates == rates_for(seed, lifter.person)
  }
}

pub spec fn Club.has(self, person: Person) -> Bool {
  any lifter in @lifters { lifter.person == person }
}

pub fn Club.new(seed: Seed) -> Club {
  claim result.is_sound(seed)
  claim every lifter in result.lifters { lifter.is_read_truly() and lifter.has_nothing_planned() }

  Club { lifters: founders.map(person => Lifter(person, seed)), gym: Gym {}, books: Books() }
}

pub fn Club.lifter(self, person: Person) -> edit Lifter? {
  @lifters[try @lifters.find_where(lifter => lifter.person == person)]
}

pub type Offer = owned | needs(Gear) | short_by(Int) | for_sale

pub fn Club.offer(self, gear: Gear) -> Offer {
  claim (result == :for_sale)
    == (not @gym.owned.has(gear)
      and gear.price <= @books.balance()
      and (needed_before(gear) is none or @gym.owned.has(:arch)))

  if @gym.has(gear) { return :owned }
  if needed_before(gear) is some(first) and not @gym.has(first) { return :needs(first) }
  if gear.price > @books.cash() { return :short_by(gear.price - @books.cash()) }
  :for_sale
}

pub fn Club.buy(edit self, gear: Gear) -> Bool {
  claim result == (old @offer(gear) == :for_sale)
  claim if result { @books.cash() == old @books.cash() - gear.price }
  claim if result { @gym.owned == old @gym.owned + [gear] }

  // Nothing is paid for twice, and a refusal costs nothing.
  claim if old @gym.has(gear) { not result }
  claim if not result { identical(self, old self) }

  if @offer(gear) != :for_sale or not @books.pay(gear.price) { return false }
  @gym.owned.push(gear)
  true
}

// The next person who might join, whether or not they're ready to.
pub fn Club.next_recruit(self) -> Recruit? {
  // They come in order, and nobody comes twice.
  claim match result {
    some(next) => recruits.has(next)
      and not @has(next.person)
      and recruits.all(other => other.winnings >= next.winnings or @has(other.person))
    none => every recruit in recruits { @has(recruit.person) }
  }

  recruits.first_where(recruit => not @lifters.any(lifter => lifter.person == recruit.person))
}

pub fn Club.is_full(self) -> Bool { @lifters.size >= @gym.room() }

pub spec fn Club.would_join(self, person: Person) -> Bool {
  @next_recruit() is some(recruit)
    and recruit.person == person
    and prizes_in(@books.placings) >= recruit.winnings
    and @lifters.size < @gym.room()
}

pub fn Club.sign(edit self, person: Person, seed: Seed) -> Bool {
  claim result == old @would_join(person)
  claim if result { @lifters == old @lifters + [Lifter(person, seed)] }
  claim if not result { identical(self, old self) }

  recruit = @next_recruit() else return false
  if recruit.person != person or @books.winnings() < recruit.winnings or @is_full() { return false }
  @lifters.push(Lifter(person, seed))
  true
}
