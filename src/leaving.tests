import ./samples { problems }

fn problems_of(text: Str) -> List<Text> {
  problems(() => { _ = read_reasons(text) })
}

test "a reason and its kind ignore case, and the list's spelling is kept" {
  reasons = read_reasons("Kind,Note,REASON\nlayoff,,Role cut\n RESIGNED ,x, Démission \n")
  id = reasons.find(each("Démission", "DÉMISSION", "de\u{301}mission")) else panic("it's listed")
  expect reasons.listed[id] == Reason { wording: "Démission", kind: :resigned }
  expect reasons.find("Demission") is none and reasons.find("") is none
}

test "the list may be empty, but needs its header" {
  expect read_reasons("reason,kind\n").listed == []
  expect problems_of("") == ["1: the header has no column for reason, kind"]
}

test "every empty cell, other kind and repeat is reported" {
  text = """
    reason,kind
    Manager,resigned
    ,planned
    Moved away,
    Retired,quit
    No answer,unknown
    MANAGER,resigned
    retired,planned
    """
  expect problems_of(text) == [
    "3: the reason is missing",
    "4: the kind is missing",
    "5: the kind 'quit' isn't resigned, dismissed, planned or layoff",
    "6: the kind 'unknown' isn't resigned, dismissed, planned or layoff",
    "7: the reason 'MANAGER' is already on line 2",
    "8: the reason 'retired' is already on line 5",
  ]
}
