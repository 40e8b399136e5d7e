// The organization chart through time. All of one day's edits take effect together, so their order
// in the file doesn't matter.
import ./days { Day }
import ./edits { Action, Edit }
import ./input { Problem }

pub type UnitId = index of Chart.units
pub type PlaceId = index of Chart.places

// A unit below one particular line of ancestors. When a unit moves, it and every unit below it get
// another place. So the places form a single tree that never changes, in which parents come first.
pub data Place { unit: UnitId, parent: PlaceId? }

pub data Dated<T> { day: Day, value: T }

pub type Fate = merged(into: UnitId) | split(into: List<UnitId>) | closed

pub data Unit {
  code: Text,
  opened: Day,
  names: List<Dated<Text>>,
  places: List<Dated<PlaceId>> = [],
  spin_offs: List<Dated<List<UnitId>>> = [],
  ending: Dated<Fate>? = none,  // Its day is the first on which the unit no longer exists.
  parent: UnitId? = none,       // The latest one.
  children: Set<UnitId> = Set(),
}

pub type Chart {
  pub readonly units: List<Unit> = [],
  pub readonly places: List<Place> = [],
  by_code: Map<Text, UnitId> = Map(),
  by_position: Map<Place, PlaceId> = Map(),
}
  claim every code, id in @by_code { Int(id) < @units.size and @units[id].code == code }
  claim every place, id in @by_position { Int(id) < @places.size and @places[id] == place }

  // No unit is ever given another unit's place.
  claim every at, unit in @units {
    every entry in unit.places {
      Int(entry.value) < @places.size and Int(@places[entry.value].unit) == at
    }
  }

// Says whether a unit with this code is open on this day.
pub spec fn Chart.has_open(self, code: Str, day: Day) -> Bool {
  any unit in @units { unit.code == code and unit.is_open_on(day) }
}

// Says whether this is a place of the unit with this code.
pub spec fn Chart.is_place_of(self, place: PlaceId, code: Str) -> Bool {
  @places.get(Int(place)) is some(found) and @units.get(Int(found.unit))?.code == code
}

// Says whether this place's unit closes on one of these two days, or between them.
pub spec fn Chart.closes_between(self, place: PlaceId, first: Int, last: Int) -> Bool {
  @places.get(Int(place)) is some(found)
    and @units.get(Int(found.unit))?.ending is some(ending)
    and first <= ending.day <= last
    and ending.value is :closed
}

pub fn Chart.find(self, code: Str) -> UnitId? { @by_code.get(code) }

// Lists the units that hold a place, from the top down to its own.
pub fn Chart.lineage(self, id: PlaceId) -> List<UnitId> {
  var upward = List<UnitId>(), next: PlaceId? = id
  while next is some(place) {
    upward.push(@places[place].unit)
    next = @places[place].parent
  }

  upward.reversed()
}

// Writes a place as the codes of its units, as in ENG/WEB.
pub fn Chart.path(self, id: PlaceId) -> Text {
  @lineage(id).map(unit => @units[unit].code[..]).join("/")
}

pub fn Unit.is_open_on(self, day: Day) -> Bool {
  claim result == if @ending is some(ending) { @opened <= day < ending.day } else { @opened <= day }

  @opened <= day and not @has_ended_by(day)
}

pub fn Unit.has_ended_by(self, day: Day) -> Bool { @ending is some(ending) and ending.day <= day }

// Returns the units that took over when this one ended.
pub fn Unit.successors(self) -> List<UnitId> {
  match @ending?.value {
    some(:merged(into)) => [into]
    some(:split(into)) => into
    some(:closed) | none => []
  }
}

pub fn Unit.name_on(self, day: Day) -> Str { latest(@names, day) }

pub fn Unit.place_on(self, day: Day) -> PlaceId { latest(@places, day) }

// Returns the first day after `day` on which the unit gets another place, or ends.
pub fn Unit.next_change_after(self, day: Day) -> Day? {
  next = @places.get(@places.partition_point(entry => entry.day <= day))
  next?.day else @ending?.day
}

// Returns the first day after `day` on which the unit spins another off, or ends.
pub fn Unit.next_handover_after(self, day: Day) -> Day? {
  next = @spin_offs.get(@spin_offs.partition_point(entry => entry.day <= day))
  next?.day else @ending?.day
}

fn latest<T>(timeline: [Dated<T>], day: Day) -> read T {
  count = timeline.partition_point(entry => entry.day <= day)
  if count == 0 { panic("a unit is only asked about days since it opened") }
  timeline[count - 1].value
}

// Returns the unit that has this code, or else says why it can't be used on this day.
pub fn Chart.open_unit(self, code: Str, day: Day, line: Int) -> UnitId {
  claim if succeeds { @units[result].code == code and @has_open(code, day) }

  id = @find(code)
    else fail Problem { line, message: "{code} isn't in the chart on {days.show(day)}" }
  unit = @units[id]
  if day < unit.opened {
    fail Problem { line, message: "{code} doesn't open until {days.show(unit.opened)}" }
  }

  if unit.ending is some(ending) and ending.day <= day {
    fail Problem { line, message: "{code} {@describe_ending(ending)}" }
  }

  id
}

// As in "merged into OPS on 2026-03-01".
pub fn Chart.describe_ending(self, ending: Dated<Fate>) -> Text {
  action: Action = match ending.value {
    :merged(into) => :merge(@units[into].code)
    :split(into) => :split(into.map(id => @units[id].code))
    :closed => :close
  }

  "{action.describe()} on {days.show(ending.day)}"
}

// Applies the edits up to `today`. It stops at the first mistake, since later edits build on it.
pub fn build(all_edits: [Edit], today: Day) -> Chart {
  require every at in 1..all_edits.size { all_edits[at - 1].day <= all_edits[at].day }

  var chart = Chart {}
  for same_day in all_edits.chunks_by(each => each.day) {
    if same_day[0].day > today { break }
    chart.apply_day(same_day) catch problem { fail input.Rejected { problems: [problem] } }
  }

  chart
}

fn Chart.apply_day(edit self, same_day: [Edit]) {
  check_conflicts(same_day)
  for each in same_day {
    if each.action is :open(name, _) { @add_unit(each, name) }
  }

  subjects = same_day.map(each => @open_unit(each.unit, each.day, each.line))
  for at, each in same_day { @apply(subjects[at], each) }
  for each in same_day {
    for code in units_named_by(each.action) { _ = @open_unit(code, each.day, each.line) }
  }

  var touched = List<(UnitId, Int)>()
  for at, each in same_day {
    touched.push((subjects[at], each.line))
    for child in @hand_over_children(subjects[at], each) { touched.push((child, each.line)) }
  }

  for (id, line) in touched {
    if @is_below_itself(id) {
      fail Problem { line, message: "{@units[id].code} would be below itself" }
    }
  }

  @update_places(touched.map(((id, _)) => id), same_day[0].day)
}

// Two edits to one unit can share a day only if they change different things.
fn check_conflicts(same_day: [Edit]) {
  var earlier = Map<Text, List<Edit>>()
  for each in same_day {
    edit others = earlier.get_or_insert(each.unit, [])
    if others.first_where(other => not can_share_day(other.action, each.action)) is some(other) {
      fail Problem {
        line: each.line,
        message: "line {other.line} also changes {each.unit} that day",
      }
    }

    others.push(each)
  }
}

table can_share_day(first: Action, second: Action) -> Bool {
  :rename(_)   | :move(_) or :spin_off(_)   => true
  :move(_)     | :rename(_) or :spin_off(_) => true
  :spin_off(_) | :rename(_) or :move(_)     => true
  _            | _                          => false
}

// These units have to be open once the day's edits are made.
fn units_named_by(action: Action) -> List<Text> {
  match action {
    :open(_, some(code)) | :move(some(code)) | :merge(code) => [code]
    :split(codes) | :spin_off(codes) => codes
    :open(_, none) | :move(none) | :rename(_) | :close => []
  }
}

fn Chart.add_unit(edit self, opening: Edit, name: Str) {
  Edit { line, day, unit: code, .. } = opening
  if @by_code.has(code) {
    fail Problem { line, message: "the code {code} has been used before" }
  }

  @units.push(Unit { code, opened: day, names: [Dated { day, value: name }] })
  @by_code[code] = UnitId.at(@units, @units.size - 1)
}

fn Chart.apply(edit self, id: UnitId, change: Edit) {
  day = change.day
  named = units_named_by(change.action).map(code => @open_unit(code, day, change.line))
  match change.action {
    :open(_, _) | :move(_) => @set_parent(id, named.first())
    :rename(name) => @units[id].names.push(Dated { day, value: name })
    :spin_off(_) => @units[id].spin_offs.push(Dated { day, value: named })
    :merge(_) => @units[id].ending = Dated { day, value: :merged(named[0]) }
    :split(_) => @units[id].ending = Dated { day, value: :split(named) }
    :close => @units[id].ending = Dated { day, value: :closed }
  }
}

fn Chart.set_parent(edit self, id: UnitId, parent: UnitId?) {
  if @units[id].parent is some(former) { _ = @units[former].children.swap_remove(id) }
  if parent is some(next) { _ = @units[next].children.add(id) }
  @units[id].parent = parent
}

// A merger takes the remaining subunits along, and they are returned. After a split or a closure
// there's no telling where they belong.
fn Chart.hand_over_children(edit self, id: UnitId, change: Edit) -> List<UnitId> {
  ending = @units[id].ending else return []
  children = @units[id].children.keys().filter(child => @units[child].is_open_on(change.day))
  for child in children {
    :merged(into) = ending.value else fail Problem {
      line: change.line,
      message: "{@units[child].code} is still under {change.unit}, so move or close it by that day",
    }

    @set_parent(child, into)
  }

  children
}

fn Chart.is_below_itself(self, id: UnitId) -> Bool {
  var ancestor = id

  // The climb is bounded, since it may enter a cycle that this unit isn't part of.
  for _ in 0..@units.size {
    ancestor = @units[ancestor].parent else return false
    if ancestor == id { return true }
  }

  false
}

// A unit that ends this day still moves with its ancestors, for anyone who transfers out of it.
fn Chart.update_places(edit self, take touched: List<UnitId>, day: Day) {
  var pending = touched
  while pending.pop() is some(id) {
    place = @current_place(id)
    if @units[id].places.last()?.value == place { continue }
    @units[id].places.push(Dated { day, value: place })
    for child in @units[id].children {
      if not (@units[child].ending is some(ending) and ending.day < day) { pending.push(child) }
    }
  }
}

fn Chart.current_place(edit self, id: UnitId) -> PlaceId {
  var upward: List<UnitId> = [id]
  while @units[upward[upward.size - 1]].parent is some(parent) { upward.push(parent) }

  var above: PlaceId? = none
  for unit in reverse upward {
    place = Place { unit, parent: above }
    if not @by_position.has(place) {
      @places.push(place)
      @by_position[place] = PlaceId.at(@places, @places.size - 1)
    }

    above = @by_position.get(place)
  }

  above else panic("the path has the unit itself")
}
