// Positions in a list whose end joins its start. Edge i runs from corner i to the corner after it.

pub fn after(index: Int, count: Int) -> Int {
  if index == count - 1 { 0 } else { index + 1 }
}

pub fn before(index: Int, count: Int) -> Int {
  if index == 0 { count - 1 } else { index - 1 }
}

pub proof fn wraps_around(index: Int, count: Size) {
  require 0 <= index < count
  claim after(index, count) == (index + 1) % count
  claim before(after(index, count), count) == index
}
