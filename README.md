# A Life in Weeks

A web page that lays out a life as a grid of weeks, pours it into heaps by home, school, job or
companion, and finds its chapters. It's written in Stet, whose pages are experimental, and it has
only been tried in Chromium.

    stet run --watch                  # serves the page, and needs Node 22.15 or later
    stet prove --thorough             # proves the claims
    stet test --thorough --scripts    # runs the tests, and needs Chromium and Node
    slow/plant_mistakes.py            # checks that those catch slow/mistakes.txt, in half an hour

## Using it

The page opens on an invented life. Enter your birth date to begin your own, and then add spans. A
date can be as rough as `1998` or `Sep 1998`.

- **Weeks** has a row for each year. Point at a tile, or use the arrow keys, to read that week.
  Point at a span in the list, or tab to it, to light its weeks.
- **Chapters** pulls the grid apart where several things changed together. Ask for fewer or more,
  and click one to name it. A very long one is cut in two. A name that loses its chapter is listed
  above them.
- **Homes, Schools, Jobs and Companions** pour the tiles into heaps. Hover over a heap, tap it or
  tab to it, to see when it overtook others, or will. The theme's names are listed above. Press one
  to follow it, which pours the life into its weeks and the others, and press it again to go back.

Your life is kept in the browser, and isn't sent anywhere. You can back it up to a file, and save
any arrangement as an SVG picture.

## The rules that it keeps

What's proved holds for every life that you could enter. But the proofs are of what the page works
out, and not of what it shows. So for all of these rules, two things are only tested: that the page
and the saved picture draw those answers, and that the code doesn't crash before it has them.

**Every week lived appears exactly once in every arrangement, even if nothing is recorded in it.**

- Proved: each arrangement has one position for each week. At rest, no two of its tiles overlap, and
  none is off the edge, at any width from 240 pixels. Each week is sorted into exactly one heap, and
  stands in that heap's area. A followed name's heap has just its own weeks. The prologue and the
  chapters run from birth to today with no gap or overlap. Each frame of a pour has one position for
  each week, though tiles may cross in the air.
- Only tested: that a tile is painted at each of those positions, that a pour ends with the tiles at
  rest, and that each label is by its own tiles and clear of the others. The tests include generated
  lives of 40 to 90 years.

**A proposed chapter begins only in a week when an entered span starts or ends.**

- Proved: the rule itself, and that the week has been lived. No finished chapter is shorter than the
  lengths below. Every turning point is found, with just its own changes. That's any 17 weeks with
  two or more changes, unless they're just a move. Each starts a chapter, unless one starts too
  close by that's stronger, or as strong and earlier.
- Only tested: that every chapter starts at a turning point or a cut, and that a turning point's
  chapter has the right notes. So are which of the 17 weeks it starts in, and that no change is
  listed twice. The chapters are compared with a slow week-by-week search, on generated lives.

**Cutting moves no chapter's start, and a chapter of 780 weeks or fewer is never cut.**

- Proved: cutting changes no chapter's first week or notes. It leaves alone a chapter of 780 weeks
  or fewer, the prologue and the chapter that you're in, and Fewer cuts nothing. A second part's
  notes have just the changes of its first week, and at least one. With Natural and More, a finished
  chapter only stays longer than 780 weeks if the rules below allow no cut. The search for a cut
  gives the most nearly equal parts, and the earlier of two.
- Only tested: that each cut is made where that search says, that a part of 780 weeks or fewer isn't
  cut again, the parts' titles, and the line that tells of a cut. The slow search covers cuts too.

**Overlapping spans never make the life longer.**

- Proved: the number of weeks depends only on the birth date and today's, and a theme's heaps add
  up to just that number.

**Every entered span has just its own weeks.**

- Proved: each span is counted once. It covers just the weeks that its dates give, by the rule
  below, and they count toward its own theme and name. A span always keeps its first week, and no
  day of it falls in a week that's blank for its theme.

**A name's total is the same wherever it's shown, and is the sum of the heaps that it's in.**

- Proved: the total is the number of weeks lived that the name's spans cover. The theme's heaps that
  have the name add up to it, and so do its heap when it's followed and its line in the races. The
  list has just the theme's names with a week lived, once each, with the largest first.
- Only tested: that each button, label, card and headline shows the right name's total, and which
  name is being followed. So is that tied names are in alphabetical order.

**A rough date means a day within the year or month that was typed.**

- Proved: a span ends within its Until's year or month, or on its exact day, and not before it
  starts. If later spans of the theme start in that time, it ends as the earliest starts, in any
  order of entry. The proofs of the weeks, heaps, chapters and overtakings all go by that day.
- Only tested: reading what's typed, including which day a rough From means. So are writing it back,
  and the form's hints and overlap warning.

**The overtaking dates are true.**

- Proved: an overtaking is found for a week exactly when that week puts one of today's heaps ahead
  of another that was last ahead of it, from birth to the forecasts' limit. The same goes for the
  listed names, and for a followed name's two heaps. The headline has the next, or else the latest,
  with a tie settled as below. A card lists only true overtakings. They include the last time that
  its heap or name overtook, and the next, and it counts what it leaves out. Turning a week into its
  first day, and a day into an age, are proved too.
- Only tested: that the headline and each card are about the right heaps or names, which other
  overtakings a card lists, that none is listed twice, whether each is past or to come, and the
  wording.

**Every date that a card lists can be read, in any window from 320 pixels wide and 360 high.**

- Only tested: that each line of a heap's, a name's or a week's card comes into sight by mouse, by
  keyboard and by finger. The tests include generated families of up to 20, in generated windows.

**A color beside a name is that name's color, and can be seen.**

- Only tested: that a Hebrew or Arabic name follows its own color and leaves the rest of its line in
  order, on the page and in pictures, while its own letters run from right to left. So is that
  with forced colors on, light or dark, each name's color is still that of its tiles or its line.

**A chapter's name is on a chapter or in the list, until you replace, clear or forget it.**

- Proved: the list has just the saved names that none of the chapters has, once each. Naming a
  chapter removes only the name that it had, and renames no chapter that starts more than 240 days
  from it. Forget removes just its own name, and editing a span or the birth date removes none. The
  prologue keeps its name when the birth date is corrected. A chapter that you've just named keeps
  the name if it then moves by up to 120 days.
- Only tested: that it keeps the name through later corrections, and that the page applies these
  rules to the right chapters.
- Naming a chapter can change one that Fewer, Natural or More is leaving out. If the two start
  within 120 days, they share a name, so renaming one renames both. And giving a chapter a name from
  the list takes it from the one that's left out, which is only tested.

**In a wide window, a followed name stands beside the other weeks.**

- Proved: their labels are level, in any life of up to 100 years, if the space for the heaps is at
  least 800 pixels wide.
- Only tested: that a window of 1,280 pixels leaves that much, and that both labels then show in a
  height of 720. A list of names that takes many lines can still push them both down.

The rest is only tested, including the stripes' colors and saving.

## Where the brief was silent

- Weeks count from the day of birth, and the one that's under way counts as lived. A row starts
  with the week of a birthday, so some rows have 53. A birth date is between 1900 and today.
- A span covers every week that it touches, except that the week of a move goes to the new home,
  and likewise in the other themes, unless the old span also began that week. That holds even if the
  old span is renewed on the next week's first day. Spans with the same theme and name count as one
  thing.
- A rough From is the first day that it could mean. If other spans of the theme start within a rough
  Until's year or month, and after this span starts, it ends on the day that the earliest of them
  starts. Otherwise it ends on the last day. The form shows each date as rough as it was entered,
  with its day beneath.
- That's a guess, and it hides a real overlap within that year or month. A job until `2004` is taken
  to end when another starts in March 2004, even if you held both until Christmas, and so is a
  companion. It hides a gap too. To say otherwise, type the exact day, which is never adjusted. A
  life that was saved before the page kept dates rough has only exact days.
- A year is four digits, and a month's or a day's number is just digits, though a day may end as
  `3rd` does. So a number with a sign, such as `+199` or `-1998`, is refused. A span that was saved
  from `+199` keeps its year, which the form shows as `0199`, until you correct it.
- `2004-05` is May 2004, and not a school year. The form shows that before it's saved.
- A week with two jobs can't be in both jobs' heaps, so it goes in a striped heap for the pair. A
  heap's card also gives each name's total across the heaps.
- Each theme has ten colors, which its names take in turn, so the first ten all differ. Later ones
  pass over a color that would hide a stripe. Two stripes only match if a name overlaps earlier
  names of all ten colors.
- A heap overtakes another that was ahead of it on the first day of the week in which it gets one
  more tile. A date is only forecast if it's before the hundredth birthday, or less than ten years
  from today, and a card's chart stops there too. Forecasts are among today's heaps, and assume that
  open spans carry on, and that future dates come true.
- A theme lists its names that have a week lived, with the largest total first. A shared week counts
  once for each of its names. Ties are alphabetical, ignoring case and accents, and "Flat 2" comes
  before "Flat 10".
- The listed names race by the heaps' rules and limit, but two may gain in the same week. A name
  overtakes when its total gets ahead of one that was last ahead, so drawing level isn't enough.
- The headline tells of the names' next overtaking, or else the latest. If several share that week,
  it takes the winner, and then the loser, that's first in the list.
- A followed name has one heap in its own color, and "Other weeks" has the rest, unless there are
  none. The headline tells when one of the two next overtakes the other, or last did, as passing
  half of the life or falling below it. With no such time, it gives the name's weeks. The name's
  card tells of its race with the other names, and the card of "Other weeks" of these two heaps.
- A name that has every week so far isn't forecast to fall below half, even if its span has an end
  to come. Its "Other weeks" is empty, and doesn't race until it has a week.
- In a window of 1,280 pixels or more, a followed name and "Other weeks" stand side by side for any
  life of up to 100 years, with smaller tiles if need be. That goes by the room for the tiles, from
  800 pixels, so it holds in some narrower windows too, and in a saved picture.
- Following a name doesn't scroll the page, so a long list of names can leave its heaps below the
  window.
- Following ends when you press the name again, choose another arrangement or reload, or when the
  name leaves the list, even if it then comes back. Renaming its last span counts as leaving, but a
  change of case doesn't.
- A card's chart numbers the end of each line, and has a key that says whose it is. A striped heap's
  line takes a color that no other line has, if there is one. A card that has too little room beside
  its heap or its tile slides over it.
- A card that's taller than the window scrolls, and says so while there's more below. The wheel
  scrolls it from its heap or its tile, and only moves the page after a pause at the card's end.
  Page Up, Page Down, Home and End scroll it too, and on a heap so do Up and Down.
- The pointer passes through a card that fits. A tall one can be pointed at and dragged, and has a
  Close button. A week's card moves with the pointer, so that takes a click or a tap on its tile.
- A card lists the last four times that its heap overtook and the next three, with the last two
  times that it was overtaken and the next one. It counts the rest.
- A name begins in a week if it has a day in it and none in the week before, and ends likewise. So a
  renewal isn't a change, and nor is anything in the week of birth.
- A turning point is two or more changes within 17 weeks. A move between homes, schools or jobs
  counts as one, but each companion's beginning and ending is a change of its own. The strongest
  are taken first, and then the earliest, and a beginning weighs twice as much as an ending. A
  finished chapter lasts at least 130 weeks, or 365 with Fewer, or 40 with More.
- A companion who comes and goes within 17 weeks is a turning point alone, and can start a long
  chapter and give it its title.
- A rough Until only gives way to a span of its own theme. So a school until `1985` and a job from
  `1985` change nearly a year apart, and make no turning point.
- With Natural and More, a finished chapter of more than 780 weeks is cut in two, and then each part
  is treated the same way. Fewer cuts nothing, and the prologue and the chapter that you're in are
  never cut. While a chapter is cut, the line above the chapters says so.
- A cut needs no turning point, but it falls in a week when a name begins or ends, and leaves both
  parts as long as a finished chapter has to be. Of those weeks it takes the one that makes the parts
  most nearly equal, and the earlier of two that are as good. With none, the chapter stays whole.
- A chapter isn't cut where a span is only renewed, since nothing began or ended there to give the
  second part a title or notes.
- The first part keeps the chapter's start, its notes and any name that you gave it. The second is a
  proposed chapter like any other, and its notes give what began and ended in its first week.
- More can give fewer chapters than Natural, when Natural cuts more.
- A small correction can move a cut by years, if another week then gives more equal parts. A name
  that you gave the second part then goes to "Names without a chapter".
- The weeks before the first chapter are a prologue, and not a proposed chapter, since no span need
  start at birth. So it isn't held to the shortest chapter's length, and can be as short as a week.
  Like a chapter, it can hold a turning point that lost to a stronger one close by.
- A chapter's suggested title has the one or two new names that fill most of it, or else says what
  ended. If the two are the same, ignoring case, it has just the first, and the notes list both.
- The prologue is "The story so far" until a chapter follows it. Then it's "The beginning" if it has
  fewer than 104 weeks, and otherwise "Early years". A heading whose two years are the same gives
  the year once.
- A chapter keeps the name that you gave it if each correction moves it by up to 120 days. While
  Fewer, Natural or More leaves it out, that's 120 days in all. A chapter that turns up near two
  names has the one that was last in use. The prologue's name is its own, however short it is.
- "Names without a chapter" lists once each name that no showing chapter has. A name leaves the list
  when its chapter returns, or when you give it to a chapter, which takes it from one that Fewer,
  Natural or More is leaving out. Forget removes it for good.
- A name that you replace or clear is gone, unless another chapter has it too, showing or left out.
  So a replaced name is listed if a left-out chapter has it too. A life that was saved before there
  was a list may still hold a name that you'd replaced.
- A saved picture has a key, by theme, of the names whose colors it shows. Its labels are whole, and
  a long one wraps and pushes down what's below it. The viewer chooses the font, so the lines are
  broken by a generous estimate of their width.
- While the browser holds a saved life that can't be read, the page offers its text to download.
  Beginning again or opening a backup sets it aside, in place of any earlier one, and Start over
  erases it.
- If two tabs edit one span, the later Save wins on every field, with no warning. A naming dialog
  may close if another tab moves its chapter.

## The code

In site/src, rules/ works out weeks, heaps and chapters, and drawing/ works out where they go.
Neither has any vars or views. journal.stet holds what's saved, scene.stet holds what's showing, and
views/ draws them. The longer proofs' lemmas are in rules/proofs/ and drawing/proofs/. The
scripts in test/ drive the built page in Chromium, for what a page test can't set or see.

It uses Stet's look, tabs, dialogs, toasts, floating panels, file button and icons. It leaves these:

- widgets/tooltips, since its hover card needs an element for each thing and keeps its own state.
  The tiles are a few shared paths, and the cards here also open on a tap.
- extra/data_table, since the list of spans is a narrow key to the colors, in order of date.
- extra/zoomable, since the tiles are laid out afresh for the window's width.
