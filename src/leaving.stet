// Why people leave: the kinds of departure, and the file that gives a kind to each of the
// organization's own reasons.
import unicode
import ./input { Row }

// A loss counts against retention.
pub table Kind | title: Str  | is_loss: Bool {
  resigned     | "Resigned"  | true
  dismissed    | "Dismissed" | true
  unknown      | "Unknown"   | true
  planned      | "Planned"   | false
  layoff       | "Layoff"    | false
}

pub data Reason { wording: Text, kind: Kind } where kind != :unknown

pub type ReasonId = index of Reasons.listed

// The reasons are in the file's order.
pub type Reasons { pub readonly listed: List<Reason>, by_key: Map<Text, ReasonId> }

// Why one person left.
pub data Leaving { kind: Kind = :unknown, reason: ReasonId? = none }

pub fn read_reasons(text: Str) -> Reasons {
  var first_lines = Map<Text, Int>()
  listed = input.read_rows(text, ["reason", "kind"], row => {
    wording = row.required("reason")
    first_line = first_lines.get_or_insert(unicode.name_key(wording), row.line())
    if first_line != row.line() {
      fail row.problem("the reason '{wording}' is already on line {first_line}")
    }

    Reason { wording, kind: parse_kind(row) }
  })

  Reasons(listed)
}

fn parse_kind(row: Row) -> Kind {
  word = row.required("kind")
  if Kind.from_name(unicode.name_key(word)) is some(kind) and kind != :unknown { return kind }
  fail row.problem("the kind '{word}' isn't resigned, dismissed, planned or layoff")
}

fn Reasons.new(take listed: List<Reason>) -> Reasons {
  var reasons = Reasons { listed, by_key: Map() }
  for id: ReasonId, reason in reasons.listed {
    reasons.by_key[unicode.name_key(reason.wording)] = id
  }

  reasons
}

pub fn Reasons.find(self, wording: Str) -> ReasonId? { @by_key.get(unicode.name_key(wording)) }
