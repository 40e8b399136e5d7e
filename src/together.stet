// The units that --together lists, which are totaled in one more row.
import unicode
import ./chart { Chart, PlaceId, UnitId }
import ./employment { Employment }
import ./views { Label, View, together_row }

pub data WrongCode { message: Text }

pub fn read_codes(text: Str) -> List<Text> {
  var codes = Set<Text>()
  for part in text.split(',') {
    code = unicode.trim(part)
    if code.is_empty() { fail WrongCode { message: "a code is empty" } }
    if not codes.add(code) { fail WrongCode { message: "{code} is listed twice" } }
  }

  codes.keys()
}

// Returns the view in which the row is counted.
pub fn gather(codes: [Text], org: Chart, view: View) -> View {
  // The row holds just the places that a listed unit does, whatever the order of the codes.
  claim if succeeds {
    every place: PlaceId {
      result.holds(together_row, place)
        == any code in codes { org.find(code) is some(id) and view.counts_in(id, place) }
    }
  }

  claim succeeds == every code in codes { org.find(code) is some(id) and view.has_row_for(id) }

  listed = codes.map(code => find_unit(code, org, view))
  view.gathering(listed, Label { name: "Together", code: codes.join(", ") })
}

fn find_unit(code: Str, org: Chart, view: View) -> UnitId {
  claim if succeeds { org.find(code) == result }
  claim succeeds == (org.find(code) is some(id) and view.has_row_for(id))

  id = org.find(code) else fail WrongCode { message: "no unit has had the code {code} by today" }
  if not view.has_row_for(id) {
    heir = view.labels[view.row_of(org.units[id].places[0].value)].code
    fail WrongCode { message: "{code} is counted as part of {heir}, except under --chart then" }
  }

  id
}

// A transfer on the day of a reorganization may be two moves. The stop between them is inside every
// unit that holds both ends, but if those are in different listed units, it may be outside them
// all. So that the row doesn't lose and regain the person, the first move then goes all the way.
pub fn without_detours(person: Employment, gathered: View) -> Employment {
  // Only a stop within a day changes, so the person ends each day where they really were.
  claim identical(result, Employment { ..person, moves: result.moves })
  claim result.moves.size == person.moves.size
  claim every at, move in person.moves {
    result.moves[at].day == move.day
      and result.moves[at].cause == move.cause
      and (result.moves[at].to == move.to or person.moves.get(at + 1)?.day == move.day)
  }

  // A stop is moved just if the row holds the places on both sides of it, and it's moved into the
  // row.
  claim every at, move in person.moves {
    if is_passing_stop(person, gathered, at) {
      gathered.holds(together_row, result.moves[at].to)
    } else {
      result.moves[at] == move
    }
  }

  var moves = person.moves
  for at in 1..person.moves.size {
    second = person.moves[at]
    if person.moves[at - 1].day == second.day
        and gathered.is_together(person.place_after(at - 1))
        and gathered.is_together(second.to) {
      moves[at - 1].to = second.to
    }
  }

  Employment { ..person, moves }
}

spec fn is_passing_stop(person: Employment, gathered: View, at: Int) -> Bool {
  0 <= at < person.moves.size - 1
    and person.moves[at].day == person.moves[at + 1].day
    and gathered.holds(together_row, person.place_after(at))
    and gathered.holds(together_row, person.moves[at + 1].to)
}
