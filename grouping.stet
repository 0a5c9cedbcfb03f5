// Groups of series that are nearly pegged, and so can share one row of the text.
//
// Two series with the same row have a hedge with no variance at all, and add no other. So a table
// of shared rows is valid if that of its groups is, which has far fewer entries to round.

import ./decimals { DecimalTable, Places }
import ./matrix { Matrix }
import ./unrounded { Unrounded }

pub type Groups { members: List<Member>, pub readonly count: Size }

// A series takes its group's row, or with a sign of -1, the opposite.
data Member { group: Size, sign: Int }

// The least and the most of some entries.
data Span { low: F64 = F64.infinity(), high: F64 = -F64.infinity() }

fn Span.with_entry(self, entry: F64) -> Span {
  Span { low: min(@low, entry), high: max(@high, entry) }
}

// Puts each series in the first group whose rows all come within `width` of its own.
pub fn Groups.new(rows: Matrix, width: F64) -> Groups {
  // Each group has a span for each column.
  var members = List<Member>(), spans = List<List<Span>>()
  for at, row in rows {
    group = spans.find_where(columns => has_room(columns, row, at, width)) else spans.size
    if group == spans.size { spans.push(List.filled(row.size, Span {})) }

    sign = sign_in(spans[group], at)
    for column, edit span in spans[group] { span = span.with_entry(F64(sign) * row[column]) }
    members.push(Member { group, sign })
  }

  Groups { members, count: spans.size }
}

// Whether a series moves with a group or against it. It moves with one that's still empty.
fn sign_in(columns: [Span], series: Size) -> Int {
  if columns[series].low < 0.0 { -1 } else { 1 }
}

fn has_room(columns: [Span], row: [F64], series: Size, width: F64) -> Bool {
  sign = F64(sign_in(columns, series))
  for column, span in columns {
    if not (span.high - width <= sign * row[column] <= span.low + width) { return false }
  }

  true
}

// Returns the groups' table, with each entry midway between the least and the most of those that it
// stands for.
pub fn Groups.middles(self, rows: Matrix, places: Places) -> Unrounded {
  var spans = List.filled_by(@count, group => List.filled(group, Span {}))
  for i, a in @members {
    for j, b in @members {
      if b.group >= a.group { continue }
      edit span = spans[a.group][b.group]
      span = span.with_entry(F64(a.sign * b.sign) * rows[i][j])
    }
  }

  Unrounded.new(@count, places, (i, j) => (spans[i][j].low + spans[i][j].high) / 2.0)
}

// Takes the groups' table, and gives each series its group's row.
pub fn Groups.expanded(self, shared: DecimalTable) -> DecimalTable {
  DecimalTable.new(@members.size, shared.places, (i, j) => {
    (a, b) = (@members[i], @members[j])
    a.sign * b.sign * shared.entry(a.group, b.group)
  })
}
