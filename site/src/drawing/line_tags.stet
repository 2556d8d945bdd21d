// Where the numbers go at the ends of a chart's lines.

pub const spacing = 11

// `ends` has the y of each line's end, from the top down. A tag is level with its own, unless it
// has to make room for others.
pub fn place(ends: [Int], bottom: Int) -> List<Int> {
  claim result.size == ends.size
  claim every i in 1..result.size { result[i - 1] + spacing <= result[i] }
  claim every y in result { 0 <= y <= max(bottom, (ends.size - 1) * spacing) }

  lowest = max(bottom, (ends.size - 1) * spacing)
  var placed = List<Int>(), highest = 0
  for i, end in ends {
    y = min(max(end, highest), lowest - (ends.size - 1 - i) * spacing)
    placed.push(y)
    highest = y + spacing
  }

  placed
}

expect place([0, 40, 84], 84) == [0, 40, 84]
expect place([5, 5, 80, 84], 84) == [5, 16, 73, 84]
expect place([9, 9, 9], 10) == [0, 11, 22]
