# A Life in Weeks

This web page is for someone who is nearing a big birthday, and wants to see where the time went.
You enter your birth date and your *spans*, which are the homes, schools, jobs and companions that
you've had, with their dates. The page draws a tile for each week that you've lived, finds your
life's chapters, and pours the tiles into heaps to show when one place or person overtook another.

Your life is kept in the browser, and isn't sent anywhere. The page is written in Stet, whose pages
are experimental, and it has only been tried in Chromium.

## Try it

You need Stet, and Node 22.15 or later. Run this command, and open http://127.0.0.1:8080.

    stet run

The page opens on an invented life. Enter 14 June 1967 as your birth date, and press Begin. Then add
these three spans, each with the Add button beside its theme.

| Theme | Name  | From | Until |
|-------|-------|------|-------|
| Homes | Hull  | 1967 | 1985  |
| Homes | Leeds | 1985 | 2009  |
| Jobs  | Bank  | 1985 | 2009  |

Whatever today is, you'll then see the following, with the date written in your browser's way.

- In **Chapters**, chapter 1 is "Leeds and Bank", and has 1,305 weeks.
- In **Homes**, the heap "Hull" has 915 weeks.
- The headline above those heaps is "Leeds overtook Hull on Jul 10, 2002, at age 35."

Press Start over when you want to enter your own life.

## Using it

The tabs choose an *arrangement* of the tiles.

- **Weeks** has a row for each year. Point at a tile, or use the arrow keys, to open that week's
  *card*. Point at a span in the list, or tab to it, to light its weeks.
- **Chapters** pulls the grid apart where several things changed together. Press Fewer, Natural or
  More to choose how finely, and click a chapter to give it a *title*.
- **Homes, Schools, Jobs and Companions** are the four *themes*, and each pours the tiles into
  heaps. Hover over a heap, tap it or tab to it, and its card says when it overtook others, or will.
  The theme's *names* are listed above the heaps. Press one to *follow* it.

You can back your life up to a file, and save any arrangement as an SVG picture.

## The rules, and how they're checked

Each subject below gives its rules, and then says which are proved. A rule that isn't called proved
is at most tested. What's proved holds for every life that you could enter. But the proofs are of
what the page works out, and not of what it shows. So two things are always only tested: that the
page and the saved picture draw those answers, and that the code doesn't crash before it has them.

### Weeks and tiles

**Every week lived appears exactly once in every arrangement, even if nothing is recorded in it.
Overlapping spans never make the life longer.**

- A birth date is between 1900 and today. Weeks count from the day of birth, and the one that's
  under way counts as lived. A row starts with the week of a birthday, so some rows have 53.
- A span covers every week that it touches, except that the week of a move goes to the new home,
  and likewise in the other themes, unless the old span also began that week. That holds even if the
  old span is renewed on the next week's first day.
- Spans with the same theme and name count as one thing.

It's **proved** that the number of weeks depends only on the birth date and today's. Each
arrangement has one position for each week. At rest, no two of its tiles overlap, and none is off
the edge, at any width from 240 pixels. Each frame of a pour has one position for each week, though
tiles may cross in the air. Each span is counted once. It covers just the weeks that its dates give,
and they count toward its own theme and name. A span always keeps its first week, and no day of it
falls in a week that's blank for its theme.

It's **only tested** that a tile is painted at each of those positions, that a pour ends with the
tiles at rest, and that each label is by its own tiles and clear of the others. The tests include
generated lives of 40 to 90 years.

### Dates

**A rough date means a day within the year or month that was typed.**

- A date can be as rough as `1998` or `Sep 1998`. The form shows it as rough as it was entered, with
  the day that it means beneath. So before you save, you can see that `2004-05` is May 2004, and not
  a school year.
- A year is four digits, so `0199` is accepted. A month's or a day's number is just digits, though a
  day may end as `3rd` does. A number with a sign, such as `+199` or `-1998`, is refused.
- A rough From is the first day that it could mean. A rough Until is the last, unless other spans of
  the same theme start within that year or month, and after this span starts. Then it ends on the
  day that the earliest of them starts. An exact day is never adjusted.
- That's a guess, and it can hide a real overlap or a gap. A job until `2004` is taken to end when
  another starts in March 2004, even if you held both until Christmas, and so is a companion. But a
  school until `1985` doesn't give way to a job from `1985`, so those two change nearly a year
  apart, and make no turning point. To say otherwise, type the exact day.

It's **proved** that a span ends within its Until's year or month, or on its exact day, and not
before it starts. If later spans of the theme start in that time, it ends as the earliest starts, in
any order of entry. The proofs of the weeks, heaps, chapters and overtakings all go by that day.

Reading what's typed is **only tested**, including which day a rough From means. So are writing it
back, and the form's hints and overlap warning.

### Heaps and names

**A name's total is the same wherever it's shown, and is the sum of the heaps that it's in.**

- A week with two jobs can't be in both jobs' heaps, so it goes in a striped heap for the pair. A
  heap's card also gives each name's total across the heaps.
- A theme lists its names that have a week lived, with the largest total first. A shared week counts
  once for each of its names. Ties are alphabetical, ignoring case and accents, and "Flat 2" comes
  before "Flat 10". A striped heap's label has its names in the order that they first began, and
  then in the order that they were entered.

It's **proved** that each week is sorted into exactly one heap, and stands in that heap's area, and
that a theme's heaps add up to just the weeks lived. A name's total is the number of weeks lived
that its spans cover. The theme's heaps that have the name add up to it, and so do its heap when
it's followed and its line in the races. The list has just the theme's names with a week lived, once
each, with the largest first.

It's **only tested** that each button, label, card and headline shows the right name's total, and
that tied names are in alphabetical order.

### Overtaking

**The overtaking dates are true.**

- A heap overtakes another that was last ahead of it on the first day of the week in which it gets
  one more tile, so drawing level isn't enough. The listed names race by the same rules, but two of
  them may gain in the same week.
- A date is only forecast if it's before the hundredth birthday, or less than ten years from today,
  and a card's chart stops there too. Forecasts are among today's heaps, and assume that open spans
  carry on, and that future dates come true.
- The headline tells of the names' next overtaking, or else the latest. If several share that week,
  it takes the winner, and then the loser, that's first in the list.
- A card lists the last four times that its heap overtook and the next three, with the last two
  times that it was overtaken and the next one. It counts the rest.

It's **proved** that an overtaking is found for a week exactly when that week puts one of today's
heaps ahead of another that was last ahead of it, from birth to the forecasts' limit. The same goes
for the listed names, and for a followed name's two heaps. The headline has the next, or else the
latest, with a tie settled as above. A card lists only true overtakings. They include the last time
that its heap or name overtook, and the next, and it counts what it leaves out. Turning a week into
its first day, and a day into an age, are proved too.

It's **only tested** that the headline and each card are about the right heaps or names. So are
which other overtakings a card lists, that none is listed twice, whether each is past or to come,
and the wording.

### Following a name

**In a wide window, a followed name stands beside the other weeks.**

- A followed name has one heap in its own color, and "Other weeks" has the rest, unless there are
  none. The name's card tells of its race with the other names, and the card of "Other weeks" tells
  of these two heaps.
- The headline tells when one of the two next overtakes the other, or last did, as passing half of
  the life or falling below it. With no such time, it gives the name's weeks. "Other weeks" doesn't
  race until it has a week, so a name that has every week so far isn't forecast to fall below half,
  even if its span has an end to come.
- The two heaps stand side by side in any life of up to 100 years, with smaller tiles if need be,
  wherever the tiles have 800 pixels of room. They have that in a window of 1,280 pixels or more, in
  some narrower ones, and in a saved picture.
- Following ends when you press the name again, choose another arrangement or reload, or when the
  name leaves the list, even if it then comes back. Renaming its last span counts as leaving, but a
  change of case doesn't.

It's **proved** that a followed name's heap has just its own weeks, and that the two labels are
level, given those 100 years and 800 pixels.

It's **only tested** that a window of 1,280 pixels leaves that much room, and that both labels then
show in a height of 720. So is which name is being followed.

### Where chapters begin

**A proposed chapter begins only in a week when an entered span starts or ends.**

- A *change* is a name's beginning or ending. A name begins in a week if it has a day in it and none
  in the week before, and ends likewise. So a renewal isn't a change, and nor is anything in the
  week of birth.
- A *turning point* is two or more changes within 17 weeks. A move between homes, schools or jobs
  counts as one, but each companion's beginning and ending is a change of its own. So a companion
  who comes and goes within 17 weeks can start a long chapter alone, and give it its title.
- The strongest turning points are taken first, and then the earliest, and a beginning weighs twice
  as much as an ending. A finished chapter lasts at least 130 weeks, or 365 with Fewer, or 40 with
  More.
- The weeks before the first chapter are a *prologue*, and not a proposed chapter, since no span
  need start at birth. So it can be as short as a week. Like a chapter, it can hold a turning point
  that lost to a stronger one close by.

It's **proved** that a proposed chapter begins in a week that's been lived, and in which a span
starts or ends. The prologue and the chapters run from birth to today with no gap or overlap, and no
finished chapter is shorter than those lengths. Every turning point is found, with just its own
changes. Each starts a chapter, unless one starts too close by that's stronger, or as strong and
earlier.

It's **only tested** that every chapter starts at a turning point or a cut, and that a turning
point's chapter has the right notes. So are which of the 17 weeks it starts in, and that no change
is listed twice. The chapters and their cuts are compared with a slow week-by-week search, on
generated lives.

### Cutting a long chapter

**Cutting moves no chapter's start, and a chapter of 780 weeks or fewer is never cut.**

- With Natural and More, a finished chapter of more than 780 weeks is cut in two, and then each part
  is treated the same way. Fewer cuts nothing, and the prologue and the chapter that you're in are
  never cut. While a chapter is cut, the line above the chapters says so.
- A cut needs no turning point, but it falls in a week with a change, so never at a renewal. It
  leaves both parts as long as a finished chapter has to be. Of those weeks it takes the one that
  makes the parts most nearly equal, and the earlier of two that are as good. With none, the chapter
  stays whole.
- The first part keeps the chapter's start, its notes and any title that you gave it. The second is
  a proposed chapter like any other, and its notes give what began and ended in its first week.
- More can give fewer chapters than Natural, when Natural cuts more. A small correction can move a
  cut by years, if another week then gives more equal parts, and the second part's title then loses
  its chapter.

It's **proved** that cutting changes no chapter's first week or notes. It leaves alone a chapter of
780 weeks or fewer, the prologue, the chapter that you're in, and all of Fewer's. A second part's
notes have just the changes of its first week, and at least one. With Natural and More, a finished
chapter only stays longer than 780 weeks if no cut is allowed. The search for a cut gives the most
nearly equal parts, and the earlier of two.

It's **only tested** that each cut is made where that search says, and that a part of 780 weeks or
fewer isn't cut again. So are the parts' titles, and the line that tells of a cut.

### Chapters' titles

**A title that you gave is on a chapter or in the list, until you replace, clear or forget it.**

- Until you give it one, a chapter has a suggested title. That has the one or two new names that
  fill most of it, or else says what ended. If two names have more than 19 letters between them, it
  has just the one that fills more. If they're the same, ignoring case, it has just the first,
  though the notes list both.
- The prologue is "The story so far" until a chapter comes after it. Then it's "The beginning" if it
  has fewer than 104 weeks, and otherwise "Early years". A title that you give it is its own,
  however short it is. A heading whose two years are the same gives the year once.
- A chapter keeps your title if each correction moves it by up to 120 days. While Fewer, Natural or
  More leaves it out, that's 120 days in all. A chapter that turns up near two titles has the one
  that was last in use. One that's showing and one that's left out share a title if they start
  within 120 days, so changing it for one changes it for both.
- The list is headed "Names without a chapter", and has each title that no showing chapter has. A
  title leaves the list when its chapter returns, or when you give it to a chapter, which takes it
  from any that's left out. Forget removes it for good.
- A title that you replace or clear is gone, unless another chapter has it too. If only a left-out
  chapter does, it's then listed.

It's **proved** that the list has just the saved titles that none of the chapters has, once each.
Giving a title removes only the one that the chapter had, and changes that of no chapter that starts
more than 240 days from it. Forget removes just its own title, and editing a span or the birth date
removes none. The prologue keeps its title when the birth date is corrected. A chapter keeps a title
that you've just given it if it then moves by up to 120 days.

The exception is taking a listed title from a left-out chapter, which is **only tested**. So are
keeping a title through later corrections, the suggested titles, and that the page applies these
rules to the right chapters.

### Cards

**Every date that a card lists can be read, in any window from 320 pixels wide and 360 high.**

- A card that has too little room beside its heap or its tile slides over it.
- A card that's taller than the window scrolls, and says so while there's more below. The wheel
  scrolls it from its heap or its tile, and only moves the page after a pause at the card's end.
  Page Up, Page Down, Home and End scroll it too, and on a heap so do Up and Down.
- The pointer passes through a card that fits. A tall one can be pointed at and dragged, and has a
  Close button. A week's card moves with the pointer, so that takes a click or a tap on its tile.
- A card's chart numbers the end of each line, and has a key that says whose it is. A striped heap's
  line takes a color that no other line has, if there is one.

All of this is **only tested**. The tests bring each line of a heap's, a name's or a week's card
into sight by mouse, by keyboard and by finger, with generated families of up to 20, in generated
windows.

### Colors

**A color beside a name is that name's color, and can be seen.**

- Each theme has ten colors, which its names take in turn, so the first ten all differ. Later ones
  pass over a color that would hide a stripe. Two stripes only match if a name overlaps earlier
  names of all ten colors.
- A Hebrew or Arabic name comes after its own color, and leaves the rest of its line in order, on
  the page and in pictures. Its own letters run from right to left.
- In high-contrast mode, light or dark, each name's color is still that of its tiles or its line.

All of this is **only tested**.

### Saving

- A saved picture has a key, by theme, of the names whose colors it shows. Its labels are whole, and
  a long one wraps and pushes down what's below it. The viewer chooses the font, so the lines are
  broken by a generous estimate of their width.
- While the browser holds a saved life that can't be read, the page offers its text to download.
  Beginning again or opening a backup sets it aside, in place of any earlier one, and Start over
  erases it.
- A life that an earlier version saved still opens. If the page didn't yet keep dates rough, it has
  only exact days. If there was no list of titles yet, it may still hold one that you'd replaced. A
  span that was saved from `+199` keeps its year, which the form shows as `0199`.

All of this is **only tested**.

## Limits

- In high-contrast mode, the count on a pressed name's button is hard to read.
- A Hebrew or Arabic name that's cut short, in the list of spans or in a chapter's heading, loses
  its beginning and not its end.
- Following a name doesn't scroll the page, so a long list of names can leave its heaps below the
  window.
- If two tabs edit one span, the later Save wins on every field, with no warning. A chapter's dialog
  may close if another tab moves that chapter.

## Working on it

    stet run --watch                  # serves the page, and rebuilds it after each edit
    stet prove --thorough             # proves the claims
    stet test --thorough --scripts    # runs the tests, and needs Chromium and Node
    slow/plant_mistakes.py            # checks that those catch slow/mistakes.txt, in half an hour

In site/src, rules/ works out weeks, heaps and chapters, and drawing/ works out where they go.
Neither has any vars or views. journal.stet holds what's saved, scene.stet holds what's showing, and
views/ draws them. The longer proofs' lemmas are in rules/proofs/ and drawing/proofs/.

The code uses the words above, and three more. A *thread* is one name within a theme, a *grain* is
Fewer, Natural or More, and a *spare* title is one that's in the list. Before you put a name in a
new line of text, read the top of rules/direction.stet.

Each file's tests are beside it. They share reading.tests to use the page, drawing/pictures.tests to
read a saved picture, and rules/samples.tests to build lives. The scripts in test/ drive the built
page in Chromium, for what a page test can't set or see. The spec functions, the slow models and the
figures that claims write out again are copies on purpose, so don't merge them with the code that
they check.

The page uses Stet's look, tabs, dialogs, toasts, floating panels, file button and icons. It leaves
out three parts that might seem to fit:

- It doesn't use widgets/tooltips, whose hover card needs an element for each thing and keeps its
  own state. The tiles are a few shared paths, and the cards here also open on a tap.
- It doesn't use extra/data_table, since the list of spans is a narrow key to the colors, in order
  of date.
- It doesn't use extra/zoomable, since the tiles are laid out afresh for the window's width.
