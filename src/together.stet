// The units that --together lists, which are totaled in one more row.
import unicode
import ./chart { Chart, UnitId }
import ./views { Label, View }

pub data WrongCode { message: Text }

pub fn read_codes(text: Str) -> List<Text> {
  var codes = Set<Text>()
  for part in text.split(',') {
    code = unicode.trim(part)
    if code.is_empty() { fail WrongCode { message: "a code is empty" } }
    if not codes.add(code) { fail WrongCode { message: "{code} is listed twice" } }
  }

  codes.keys()
}

// Returns the view in which the row is counted.
pub fn gather(codes: [Text], org: Chart, view: View) -> View {
  listed = codes.map(code => find_unit(code, org, view))
  view.gathering(listed, Label { name: "Together", code: codes.join(", ") })
}

fn find_unit(code: Str, org: Chart, view: View) -> UnitId {
  id = org.find(code) else fail WrongCode { message: "no unit has had the code {code} by today" }
  if not view.has_row_for(id) {
    heir = view.labels[view.row_of(org.units[id].places[0].value)].code
    fail WrongCode { message: "{code} is counted as part of {heir}, except under --chart then" }
  }

  id
}
