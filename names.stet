// The names of a table's series, in the order of its rows.

import ./problem { Problem }

pub type Names { pub readonly list: List<Text> = [], rows: Map<Text, Size> = Map() }
  // The index and the list agree, so no two rows have the same name.
  claim every row, name in @list { @rows.get(name) == row }
  claim every name, row in @rows { row < @list.size and @list[row] == name }

pub fn Names.empty() -> Names { Names {} }

pub spec fn are_distinct(list: [Text]) -> Bool {
  every i in 0..list.size {
    every j in 0..i { list[i] != list[j] }
  }
}

pub fn Names.new(list: [Text]) -> Names fails Problem {
  claim succeeds == are_distinct(list)
  claim if succeeds { result.list == list }

  var names = Names {}
  for name in list {
    if not names.add(name) { fail :repeated_name(name) }
  }

  names
}

// Adds a last row, or returns false if another row has that name.
pub fn Names.add(edit self, name: Str) -> Bool {
  claim result == not (old @list).has(name)
  claim @list == if result { old @list + [name] } else { old @list }

  if @rows.has(name) { return false }
  @rows[name] = @list.size
  @list.push(name)
  true
}

pub fn Names.row_of(self, name: Str) -> Size? {
  claim if result is some(row) { row < @list.size and @list[row] == name }
  claim every row, each in @list {
    if each == name { result == row }
  }

  @rows.get(name)
}
