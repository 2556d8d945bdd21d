Mistakes for plant_mistakes.py. Each names a file in site/src and the check that has to catch it,
and then gives the right code and the wrong.

rules/chapters.stet: test rules/chapters.tests
- | 365
+ | 360

rules/chapters.stet: prove rules/chapters.stet
- | 365
+ | 360

rules/chapters.stet: test rules/chapters.tests
- | 130
+ | 125

rules/chapters.stet: test rules/chapters.tests
- | 40
+ | 38

rules/chapters.stet: test rules/chapters.tests
- { 2 } else { 1 }
+ { 3 } else { 1 }

rules/chapters.stet: prove rules/chapters.stet
- { 2 } else { 1 }
+ { 3 } else { 1 }

rules/chapters.stet: test rules/chapters.tests
- grain.shortest and start > 0
+ grain.shortest

rules/chapters.stet: prove rules/chapters.stet
- grain.shortest and start > 0
+ grain.shortest

rules/titles.stet: test rules/titles.tests
- slack = 120
+ slack = 110

rules/titles.stet: prove rules/titles.stet
- slack = 120
+ slack = 110

rules/turning_points.stet: test rules/chapters.tests
- reach = 17
+ reach = 16

rules/race.stet: test rules/race.tests
- oldest_age = 100
+ oldest_age = 99

rules/race.stet: prove rules/race.stet
- oldest_age = 100
+ oldest_age = 99

rules/race.stet: prove rules/race.stet
- found.push(ours[size])
+ found.push(ours[size - 1])

rules/race.stet: prove rules/race.stet
- theirs.size + 1)
+ theirs.size)

rules/weeks.stet: prove rules/weeks.stet
- days_after(birth, 7 * week)
+ days_after(birth, 7 * week + 1)

rules/timeline.stet: prove rules/timeline.stet
- life.spans.sorted_by
+ life.spans.filter(it => it.start <= today).sorted_by

rules/timeline.stet: prove rules/timeline.stet
- { week - 1 } else { week }
+ { week - 1 } else { week + 1 }

rules/timeline.stet: prove rules/timeline.stet
- { return position }
+ { return position / 2 }

drawing/calendar.stet: prove drawing/calendar.stet
- y: age * @pitch }
+ y: min(age, 80) * @pitch }

drawing/chapter_blocks.stet: prove drawing/chapter_blocks.stet
- max(group.tiles.bottom(), group.label.bottom())
+ group.label.bottom()

drawing/shelves.stet: prove drawing/shelves.stet
- area.x + cell.column * pitch
+ area.x + min(cell.column, 100) * pitch

drawing/shelves.stet: test drawing/arrangement.tests
- area.x + cell.column * pitch
+ area.x + min(cell.column, 100) * pitch

views/tiles.stet: test app.tests
- translate(0 {stripe.middle})
+ translate(0 {stripe.thickness})

views/tiles.stet: test app.tests
- stroke-width={stripe.thickness}
+ stroke-width={@size}

views/tiles.stet: test views/tiles.tests
- stroke-width={@size}
+ stroke-width={@size - @size}

views/tiles.stet: test views/tiles.tests
- translate(0 {F64(@size) / 2.0})
+ translate(0 {F64(@size) * 2.0})

views/swatch.stet: test views/tiles.tests
- palette[thread]
+ palette[thread / 2]

views/stage.stet: test app.tests
- y={mark.y + @half}
+ y={mark.y - @half}

views/stage.stet: test views/stage.tests
- height={scene.layout.height}
+ height={scene.layout.height / 2}

views/stage.stet: test views/stage.tests
- journal.timeline.lived.with_noun
+ (journal.timeline.lived + 1).with_noun

views/stage.stet: test views/stage.tests
- translate({@half} {@half})
+ translate(0 {@half})

views/stage.stet: test views/stage.tests
- to_int_clamped(layout.narrowest, 4000)
+ to_int_clamped(340, 4000)

views/caption.stet: test views/caption.tests
- if race.has_happened(overtaking) { "overtook" }
+ if race.has_happened(overtaking) { "will overtake" }

views/heap_card.stet: test views/heap_card.tests
- class.to-come={not race
+ class.to-come={race

views/caption.stet: test views/caption.tests
- weeks.age_on(journal.life.birth, journal.timeline.first_day(overtaking.week))
+ weeks.age_on(journal.life.birth, journal.timeline.first_day(overtaking.week + 1))

views/heap_card.stet: test views/heap_card.tests
- any(it => not race.has_happened(it))
+ all(it => not race.has_happened(it))

views/heap_card.stet: test views/heap_card.tests
- if @story.untold > 0
+ if @story.untold >= 0

views/heap_card.stet: test views/heap_card.tests
- not @story.told.any(it => it.winner == heap)
+ not @story.told.all(it => it.winner == heap)

views/heap_labels.stet: test views/heap_card.tests
- on.blur={leave(heap)}
+ on.blur={if @card.subject != heap { @card.close() }}

views/heap_labels.stet: test views/heap_labels.tests
- class.unrecorded={race
+ class.unrecorded={not race

views/race_chart.stet: test views/race_chart.tests
- heap} stroke={@strokes[i]}
+ heap} stroke={@strokes[i / 2]}

views/race_chart.stet: test views/race_chart.tests
- growth(race, runner, 0,
+ growth(race, heap, 0,

views/race_chart.stet: test views/race_chart.tests
- <text x={@scale.x(race.lived)}
+ <text x={@scale.x(@last_week)}

views/week_card.stet: test views/week_card.tests
- style.top="{spot.y}px"
+ style.top="{spot.x}px"

views/week_card.stet: test views/week_card.tests
- step(52)
+ step(50)

views/week_card.stet: test views/week_card.tests
- step(-52)
+ step(-53)

views/week_card.stet: test views/week_card.tests
- step(-1)
+ step(-2)

views/week_card.stet: test views/week_card.tests
- if scene.is_pouring { none } else { scene.layout.week_at(x, y) }
+ scene.layout.week_at(x, y)

views/caption.stet: test views/chapter_notes.tests
- journal.grain == grain
+ journal.grain != grain

views/caption.stet: test views/caption.tests
- not journal.life.spans.any(it => it.theme == theme)
+ journal.life.spans.is_empty()

views/chapter_dialog.stet: test views/chapter_dialog.tests
- titles.given(journal.life, @day) else ""
+ ""

views/chapter_dialog.stet: test views/chapter_dialog.tests
- chapter.stop - chapter.start
+ journal.timeline.lived - chapter.start

views/chapter_notes.stet: test views/week_card.tests
- style.left="{area.x}px"
+ style.left="{area.x / 2}px"

views/span_dialog.stet: test views/span_dialog.tests
- if save() { on.another() }
+ _ = save(); on.another()

views/span_list.stet: test views/tiles.tests
- {stretch.thread}
+ {min(stretch.thread, 5)}

views/file_buttons.stet: test views/file_buttons.tests
- if await may_erase("Start over?", "Erase", also: also) { journal.erase() }
+ _ = await may_erase("Start over?", "Erase", also: also); journal.erase()

views/file_buttons.stet: test views/file_buttons.tests
- life.birth > journal.today
+ life.birth >= journal.today

journal.stet: test views/masthead.tests
- titles.correct_birth(edit own, birth)
+ { own = Life(birth) }

drawing/chapter_blocks.stet: test views/chapter_notes.tests
- age: timeline.age_in(chapter.start)
+ age: timeline.age_in(chapter.stop)

drawing/calendar.stet: test drawing/arrangement.tests
- max(tiles.y, groups.last()?.label.bottom() else 0)
+ tiles.y

drawing/poster.stet: test drawing/poster.tests
- pose.spots[week]
+ pose.spots[week / 2]

drawing/labels_beside.stet: test drawing/poster.tests
- chapter.stop - chapter.start
+ chapter.stop

drawing/labels_below.stet: test drawing/poster.tests
- labels.push(label(area,
+ labels.push(label(laid_out.groups[i / 2].label,

drawing/poster.stet: test drawing/poster.tests
- heading_height + height + margin
+ height + margin

drawing/poster.stet: test drawing/poster.tests
- translate(0 {stripe.middle})
+ translate(0 {stripe.thickness})

rules/draft.stet: test rules/draft.tests
- != unicode.name_key(span.name)
+ != ""

rules/draft.stet: test rules/draft.tests
- span.start < end
+ span.start <= end

rules/draft.stet: test rules/draft.tests
- if until.last < birth
+ if until.last <= birth

rules/draft.stet: test rules/draft.tests
- if until.last < from.first
+ if until.last <= from.first

rules/turning_points.stet: prove rules/turning_points.stet
- things_changed(changes) < 2
+ things_changed(changes) < 3

rules/race.stet: prove rules/race.stet
- future: 3
+ future: 0

rules/life.stet: prove rules/life.stet
- none => @spans.push(span)
+ none => { @spans.push(span); @titles.clear() }

rules/titles.stet: prove rules/titles.stet
- it.text != title or sharers
+ not is_near(it, day) or sharers

journal.stet: test views/chapter_dialog.tests
- for day in days
+ for day in days[..min(days.size, 2)]

rules/life.stet: prove rules/life.stet
- next.start > span.start
+ next.start >= span.start

rules/chapters.stet: test rules/draft.tests
- filter_map(it => it.end)
+ filter_map(it => it.span.end)

views/span_dialog.stet: test views/span_dialog.tests
- @draft.end_in(journal.life)
+ (rough_date.read(@draft.until)?.last)

rules/turning_points.stet: prove rules/turning_points.stet
- if theme == :companion {
+ if theme != :home {

rules/titles.stet: test views/chapter_dialog.tests
- propose(timeline, it)
+ propose(timeline, if it == grain { it } else { grain })

rules/race.stet: prove rules/race.stet
- .ceil_div(7)
+ .floor_div(7) + 1

drawing/labels_below.stet: test drawing/poster.tests
- height - area.height
+ (height - area.height) / 2

drawing/lettering.stet: test drawing/poster.tests
- return 105
+ return 85

drawing/color_key.stet: test drawing/poster.tests
- palette[position]
+ palette[position / 2]

journal.stet: test views/file_buttons.tests
- , "life.replaced"]
+ ]

rules/race.stet: prove rules/race.stet
- } else if theirs[size] < ours[size] {
+ } else {

rules/race.stet: test rules/race.tests
- } else if theirs[size] < ours[size] {
+ } else {

rules/race.stet: prove rules/race.stet
- (it.winner, it.loser))
+ (it.loser, it.winner))

rules/race.stet: prove rules/race.stet
- heaps.halves(timeline, thread, horizon)
+ heaps.halves(timeline, thread, timeline.lived)

rules/names.stet: prove rules/names.stet
- timeline.weeks_with(position) > 0
+ timeline.weeks_with(position) > 1

rules/names.stet: test rules/names.tests
- text_order.sort_key(timeline.threads[it].name)
+ timeline.threads[it].name

rules/heaps.stet: prove rules/heaps.stet
- if not rest.is_empty()
+ if rest.size > 1

drawing/arrangement.stet: test drawing/poster.tests
- thread == followed
+ thread >= followed

scene.stet: test scene.tests
- run while @followed_key is not none and @followed is none
+ run while @followed_key is not none and @listed.is_empty()

scene.stet: test scene.tests
- unicode.name_key(journal.timeline.threads[thread].name)
+ unicode.trim(journal.timeline.threads[thread].name)

views/heap_card.stet: test views/name_list.tests
- heap={place}
+ heap={place / 2}

views/name_list.stet: test scene.tests
- <Swatch thread={thread}/>
+ <Swatch thread={thread / 2}/>

views/caption.stet: test views/name_list.tests
- overtaking.winner == 0
+ overtaking.loser == 0

views/file_buttons.stet: test views/file_buttons.tests
- scene.showing
+ scene.chosen.arrangement()

views/race_chart.stet: test views/race_chart.tests
- label_of(race, @runners[i])
+ label_of(race, @runners[rank])

rules/chapters.stet: test rules/chapters.tests
- longest = 780
+ longest = 779

rules/chapters.stet: prove rules/chapters.stet
- longest = 780
+ longest = 781

rules/chapters.stet: prove rules/chapters.stet
- .abs(), week))
+ .abs(), -week))

rules/chapters.stet: test rules/chapters.tests
- week <= stop - shortest
+ week < stop - shortest

rules/chapters.stet: test rules/chapters.tests
- while position < chapters.size - 1
+ while position < chapters.size

rules/chapters.stet: test rules/chapters.tests
- chapters[position].stop = week
+ chapters[position].stop = week - 1

views/caption.stet: test views/chapter_notes.tests
- it.starts_at_a_cut
+ it.stop - it.start > 780

drawing/arrangement.stet: prove drawing/arrangement.stet
- room_to_compare = 800
+ room_to_compare = 900

drawing/shelves.stet: test views/name_list.tests
- side_by_side and not is_one_shelf(tried.groups)
+ side_by_side and pitch > 8 and not is_one_shelf(tried.groups)

views/hover_card.stet: test views/hover_card.tests
- class.tall={@is_tall}
+ class.tall={true}

views/hover_card.stet: test views/hover_card.tests
- wheel_pause = 600.0
+ wheel_pause = 0.0

views/week_card.stet: test views/hover_card.tests
- @card.make_steady()
+ @card.open(@card.subject, is_steady: false)

rules/direction.stet: test rules/direction.stet
- 0x590..=0x8ff
+ 0x590..=0x5ff

rules/suggestions.stet: test rules/suggestions.tests
- chapter.stop < min_weeks
+ chapter.stop <= min_weeks

rules/suggestions.stet: test rules/suggestions.tests
- unicode.name_key(second) => first
+ unicode.name_key(second) => second

rules/rough_date.stet: test rules/rough_date.tests
- number.parse_digits(10)
+ number.to_int()
