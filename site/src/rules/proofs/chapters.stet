// Why a cut keeps every chapter's start, and breaks none of the chapters' rules.
part of chapters

// What holds of the chapters before they're cut, and after each cut.
spec fn are_sound(chapters: [Chapter], timeline: Timeline, shortest: Int) -> Bool {
  run_end_to_end(chapters, timeline.lived)
    and (every i in 1..chapters.size { a_span_starts_or_ends(timeline.life, chapters[i].start) })
    and (every i in 1..chapters.size { 0 < chapters[i].start < chapters[i].stop <= timeline.lived })
    and every i in 1..chapters.size - 1 { chapters[i].stop - chapters[i].start >= shortest }
}

spec fn is_cut_at(position: Int, before: [Chapter], after: [Chapter]) -> Bool {
  0 <= position < before.size
    and after.size == before.size + 1
    and (every i in 0..position { after[i] == before[i] })
    and (every i in position + 1..before.size { after[i + 1] == before[i] })
    and after[position] == Chapter { ..before[position], stop: after[position + 1].start }
}

proof fn still_lives_on(
  chapter: Chapter,
  position: Int,
  before: [Chapter],
  after: [Chapter],
  lived: Size,
) {
  require is_cut_at(position, before, after) and is_too_long(before[position], lived)
  require lives_on(chapter, before, lived)
  claim lives_on(chapter, after, lived)
}
