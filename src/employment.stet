// One person's time with the organization, from a hire to a departure, with each change classified.
import ./chart { PlaceId }
import ./days { Day }
import ./leaving { Leaving }

pub type Cause = transfer | reorganization

pub data Move { day: Day, cause: Cause, to: PlaceId }

pub data Conversion { day: Day, from_type: Text, to_type: Text }

// Each change takes effect at the start of its day, so `departure` is the day after the last one
// worked.
pub data Employment {
  employee: Text,
  is_rehire: Bool,
  start: Day,
  hired_into: PlaceId,
  moves: List<Move> = [],
  conversions: List<Conversion> = [],
  departure: Day? = none,
  why_left: Leaving = Leaving {},  // It's unknown until they depart, or without --reasons.
} where is_in_order(start, moves, departure)

fn is_in_order(start: Day, moves: [Move], departure: Day?) -> Bool {
  (every at in 1..moves.size { moves[at - 1].day <= moves[at].day })
    and moves.all(move => start < move.day)
    and if departure is some(gone) {
      start < gone and moves.all(move => move.day < gone)
    } else {
      true
    }
}

pub fn Employment.is_employed_on(self, day: Int) -> Bool {
  @start <= day and not (@departure is some(gone) and gone <= day)
}

// Returns where the person was once the first `move_count` moves had been made.
pub fn Employment.place_after(self, move_count: Size) -> PlaceId {
  require move_count <= @moves.size

  if move_count == 0 { @hired_into } else { @moves[move_count - 1].to }
}

// Where the latest move that's dated by `day` led, among the first `move_count`.
pub spec fn Employment.place_among(self, move_count: Int, day: Int) -> PlaceId {
  decreases max(move_count, 0)

  if not 0 < move_count <= @moves.size { return @hired_into }
  move = @moves[move_count - 1]
  if move.day <= day { move.to } else { @place_among(move_count - 1, day) }
}

pub fn Employment.place_on(self, day: Int) -> PlaceId {
  claim result == @place_among(@moves.size, day)

  for move in reverse @moves {
    if move.day <= day { return move.to }
  }

  @hired_into
}

pub fn Employment.last_place(self) -> PlaceId { @place_after(@moves.size) }
