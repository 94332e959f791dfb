// The slots of a joined row. Each table's cells are borrowed from where they're stored, so trying a
// pair of rows costs the same however wide they are.
import ./value { Row, Value }

// The slots from one join up to the next, which come after those of the earlier frames.
pub type Frame { earlier: read Frame?, start: Size, cells: [Value], computed: Row = [] }
  claim @start == if @earlier is some(before) { before.size() } else { 0 }

pub spec fn Frame.slots(self) -> [Value] {
  claim result.size == @size()

  @earlier_slots() + @cells + @computed
}

pub spec fn Frame.earlier_slots(self) -> [Value] {
  claim result.size == @start

  if @earlier is some(before) { before.slots() } else { [] }
}

pub fn of(cells: [Value]) -> Frame {
  claim result.slots() == cells

  Frame { earlier: none, start: 0, cells }
}

pub fn Frame.joined_to(self, cells: [Value]) -> Frame {
  claim result.slots() == @slots() + cells and result.earlier_slots() == @slots()

  Frame { earlier: self, start: @size(), cells }
}

// Moves on to another of the table's rows, and keeps the room for what's computed.
pub fn Frame.start_again(edit self, cells: [Value]) {
  from cells

  claim @slots() == (old self).earlier_slots() + cells
    and @earlier_slots() == (old self).earlier_slots()

  @cells = cells
  @computed.clear()
}

pub fn Frame.size(self) -> Int { @start + @cells.size + @computed.size }

pub fn Frame.push(edit self, take value: Value) {
  claim @slots() == (old self).slots() + [old value]
  claim @earlier_slots() == (old self).earlier_slots()

  @computed.push(value)
}

pub fn Frame.get(self, slot: Size) -> read Value {
  claim slot < @size() and result == @slots()[slot]

  if slot < @start and @earlier is some(before) { return before.get(slot) }
  at = slot - @start
  if at < @cells.size { @cells[at] } else { @computed[at - @cells.size] }
}

// A copy of the slots from this one on.
pub fn Frame.copy_from(self, first: Size) -> Row {
  require first <= @size()
  claim result == @slots()[first..]

  List.filled_by(@size() - first, at => copy @get(first + at))
}
