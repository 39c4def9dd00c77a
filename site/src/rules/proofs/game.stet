part of game

proof fn nobody_lifts_twice(game: Game, trip: Trip, field: [Person]) {
  spec rivals = trip.meet.rivals(season_of(game.week))

  require game.trip == trip and is_permutation(field, trip.party + rivals)

  claim if game.is_sound_on_saturday() { field.all_distinct(person => person) }
}
