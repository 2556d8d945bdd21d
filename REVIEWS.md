# Reviews

## 8 January 2027, of 31bd8b9

I used the built page in Chromium, with real key and mouse events. In every case below, today is
8 January 2027, the birth date is 14 June 1967, and dates are typed as they're written here.

**Tried, and found right.** On 150 generated lives, the chapters' lengths with Fewer, Natural and
More (65 cuts), the names' totals, the headlines and the number of tiles all matched a model that I
wrote apart from the code. I also tried odd and extreme dates, births in 1900, today and on
29 February, far time zones, 400 spans (1.5 seconds to open), and following a name at ages 20 to 99
in four widths. So too double clicks, two tabs, full storage, a backup that's empty, cut short or
opened twice, and Start over followed by opening a backup. I found no wrong figure, and no panic.

### Bugs, worst first

**1. In a large family, a heap's card runs off the window, and its forecast dates can't be read.**

- Input: add the companions Mum 1967–2016, Dad 1967–2004, Sarah from 1970, Priya from 1986, David
  from 1993, Tom from 2000, Amy from 2002, Biscuit 2005–2018, Mittens from 2015 and Oliver from
  2024. In a window of 1,280 by 720, choose Companions, and hover over the last heap.
- Right answer: all of the card can be read. SPEC.md says that hovering shows when a heap will
  overtake another. README.md says that a card lists the next three times, and counts the rest.
- What it did: the third forecast (Dec 25, 2030) is below the window's edge. So are "And 3 more."
  and the warning that dates to come assume that life goes on. The wheel, Down and Page Down don't
  bring them into sight. At 390 by 660, two forecasts are out of sight and the other is cut off.
- It grows with the family. Add Grandma Rose 1967–1988, Rex 1975–1987, Jonathan 1985–1990 and
  Charlotte from 2010. At 1,280 by 720, just the top of the first forecast shows, and none of the
  other two.

**2. In a saved picture, a Hebrew or Arabic chapter title lands in the middle of its count.**

- Input: add the homes Hackney 1991–2009 and Oxford from 2009, and the jobs Bank 1991–2009 and
  College from 2009. (The cases below call these "the Hackney spans".) Add the companions David from
  1993 and דוד from 2000. Save a picture of Weeks, and open it.
- Right answer: the title, and then "470 weeks" in one piece, as for the other chapters.
- What it did: from the left, it draws "470", then the title, and then "weeks". A picture of
  Chapters does the same with such titles, and with Arabic ones.

### For the owner to decide

These follow the rules as they're written, or are gaps that README.md names, but could hurt a user.

- **Should two chapters that start close together share a name?** To the Hackney spans, add the
  companions David from 1 May 1993 and Tom from 1 Aug 1993. With More, name "David and Tom"
  "Married". Natural cuts 13 weeks later, at Tom alone, and calls that chapter "Married" too. Rename
  it "Baby". Now More's chapter is "Baby", and "Married" is gone, and isn't listed.
- **Should a cut that you've named stay where it is?** To the Hackney spans, add Tom from 1998 and
  Amy from 2002, and name the chapter "Tom" "Parents". Change the From of Oxford and of College to
  "Feb 2009". That one month moves the cut by four years, to Amy, and "Parents" drops into the list.
- **Should one companion's arrival end another?** Mum 1967–2016 has 2,586 weeks. Add Cat from 2016,
  and she has 2,533, since she's now taken to end on 1 January. Companions don't replace each other
  as homes do.
- **May a cut leave a short part, if there's no other?** With the Hackney spans and just David from
  1993, Natural leaves all 940 weeks whole, since his arrival is under 130 weeks from the start.
- **Should following a name scroll to its heaps?** With 40 companions at 1,280 by 720, the list of
  names pushes both labels below the window. With the 14 of bug 1, at 1,440 by 720, following Sarah
  just clips them.

## 8 January 2027, a second review, of 9cd8108

The code is as it was above, so those two bugs stand. I used the built page in Chromium, with the
same today and birth date, and looked where that review didn't.

**Tried, and found right.** On 90 generated lives, 1,248 heaps' and names' cards, 1,260 weeks' cards
and 431 chapters' notes matched a model that I wrote apart from the code. I also tried retyping a
birth date key by key, a double click on Forget, two Undos, Undo with a dialog open, Back after
another tab's edit, a new week while naming a chapter, and a clock set before the birth. So too
blocked storage, a backup with markup and emoji in its names and a byte order mark, six locales, dark
mode, printing, 120 companions, and cards in 14 sizes of window. I found no wrong figure, and no
panic. The only data lost was in the two tabs of the last question below.

### Bugs, worst first

Both are small, and both are in the key to the colors.

**1. In a chapter's notes, Hebrew or Arabic names stand after each other's colors.**

- Input: add the home חיפה from 1991 and the job בנק from 1991, and choose Chapters.
- Right answer: after "Began:", each name follows its own color, as Latin names do. In the list of
  spans and on the tiles, the home is green and the job is blue.
- What it did: from the left, it draws green, the job, blue, and then the home. So the job seems to
  be green and the home blue. Arabic names do the same, and so does the chapter's dialog.

**2. In high-contrast mode, the key to the colors is blank.**

- Input: turn on forced colors, as Windows' contrast themes do, and open the example. I used
  Chromium's emulation, both light and dark.
- Right answer: each span shows its tiles' color. README.md says that the list of spans is the key.
- What it did: the tiles keep their colors, but every swatch takes the background's color, and can't
  be seen. That's so in the list of spans, on the names' buttons and in the chapters' notes.

The first review's bug 1 needs no large family on a phone that's held sideways. In the example, at
740 by 360, London's card in Homes loses its warning about dates to come.

### For the owner to decide

These follow the rules as they're written, or are gaps that README.md names, but could hurt a user.

- **Should leaving school and starting work in the same bare year make a chapter?** Add the school
  Grammar 1978–1985 and the job Bank from 1985. It says "No chapters yet.", since the job starts on
  1 January and the school runs to 31 December. With the Until as 1984, there's a chapter.
- **May More give fewer chapters than Natural?** Add Hackney and Bank 1985–2016, and Oxford and
  College from 2016. Add the companions David from 1987, Rex 1987–1993, Tom from Jul 2000, Amy from
  Jul 2001 and Cat from 2008. Natural says "5 chapters.", and More says "4 chapters."
- **Should one brief companion make a chapter alone?** To the Hackney spans, add Luca from Jul 1995
  until Aug 1995. That beginning and ending are two changes, so the 705 weeks from 1995 to 2009
  become a chapter called "Luca". That's like the ticket's complaint about "Hackney".
- **Should a title say one name twice?** The home Oxford from 1985 and the school Oxford 1985–1988
  give the chapter "Oxford and Oxford".
- **Should Save warn that another tab has changed the span?** Open Hackney's form in one tab. In
  another, change its From to "Sep 1991" and save. In the first, change just the name, and save. The
  From is 1991 again, and nothing says so.
