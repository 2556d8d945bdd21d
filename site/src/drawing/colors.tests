import ../rules/samples { after_weeks, over_weeks }

fn colors_of(theme: Theme, names: Int) -> List<Text> {
  spans = List.filled_by(names, i => over_weeks(theme, "Name {i}", i, last: i))
  choose(after_weeks(20, spans)).map(it => "{it.color}")
}

test "ten names of each theme have forty colors, and an eleventh begins again" {
  expect Set.of(Theme.all.flat_map(theme => colors_of(theme, 10))).size == 40
  for theme in Theme.all { expect colors_of(theme, 11)[10] == colors_of(theme, 1)[0] }
}

test "the first six names keep the colors that they had when there were only six" {
  expect Theme.all.map(theme => colors_of(theme, 6).join(" ")) == [
    "#1f8a78 #86c9a0 #4c7d3a #b2cc62 #17a7ad #9adbd6",
    "#f5cf5b #d98f1f #f2b93f #a8701f #ead98a #c2a12a",
    "#7fb2ec #3560b5 #ab97e6 #5a4aa8 #4b94d1 #bcc4f2",
    "#ee8a5e #b23a6b #de4f43 #f6a9b4 #96382c #df7cb9",
  ]
}

test "heaps that share names have lines of different colors, and a lone name keeps its own" {
  palette = greens.map(color => Paint { theme: :home, color })
  threads: List<List<Size>> = [[0, 1], [], [0, 1, 2], [1], [1, 2]]
  expect of_lines(threads.map(it => Heap { contents: :exactly(it), weeks: [] }), palette)
    == [greens[0], unrecorded_line, greens[2], greens[1], greens[3]]
}
