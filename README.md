# isogloss: straight lines between dialects

A dialect survey records which word each village uses for the same thing. This program reads one, and
finds the straight line that best separates the villages that use one word from those that use another.
Such a boundary between words is called an *isogloss*. The program draws each boundary, lists the villages
on its wrong side, and groups the words whose boundaries divide the region nearly alike.

## A first example

Build the program with `stet build`, which writes tmp/main. Then give it a survey, such as this one of
what nine villages call a stream:

    $ cat examples/valley.csv
    village,x,y,stream
    Ash,0,0,beck
    Birch,0,8,beck
    Cedar,4,4,beck
    Dale,12,0,brook
    Elm,12,8,brook
    Fir,24,0,brook
    Glen,24,8,brook
    Holt,18,4,beck
    Ings,4,0,

    $ tmp/main examples/valley.csv
    stream: beck / brook
      8 of 9 villages answered.
      Best line: x = 8
        beck where x < 8 (3 villages)
        brook where x > 8 (5 villages)
      1 exception:
        Holt  (18, 4)  says beck
      No perfect straight division exists, since the hulls with these corners overlap:
        beck   (0, 0) (18, 4) (0, 8)
        brook  (12, 0) (24, 0) (24, 8) (12, 8)
      +------------------------------------------------------------------------+
      |                         |                                              |
      |                         |                                              |
      |   a....                 |         b................................b   |
      |   .    .........        |         .                                .   |
      |   .             ........|         .                                .   |
      |   .                     |..........                                .   |
      |   .                     |         :::::::::                        .   |
      |   .          a          |         :::::::::::::::::A               .   |
      |   .                     |         :::::::::::::::::                .   |
      |   .                     |        .::::::::                         .   |
      |   .                     |........ .                                .   |
      |   .            .........|         .                                .   |
      |   .   .........         |         .                                .   |
      |   a...       ?          |         b................................b   |
      |                         |                                              |
      +------------------------------------------------------------------------+
      a=beck  b=brook  A,B=exception  ?=no answer  ...=hulls  :::=overlap

The best line is `x = 8`, with beck to the west and brook to the east. The rest of this page relies on
three terms:

- A village *counts* for the side whose word it uses. Ings gave no answer, so it counts for neither side.
  It has no say in where the line goes, and the report leaves it out of beck's three villages.
- An *exception* is a village that counts for one side but lies on the other, as Holt does. No straight
  line has fewer exceptions than the one that's reported.
- A side's *hull* is the shape that a rubber band would make around all the villages that count for it.
  If the two hulls overlap or touch, no straight line can part the words perfectly, so the report shows
  them. On the map, their edges are dots and their overlap is colons.

## Running it

These commands use a larger survey, of six things:

    tmp/main examples/dales.csv                       # the report, with maps in the terminal
    tmp/main examples/dales.csv --svg tmp/dales.svg   # also saves the maps, in color
    tmp/main examples/dales.csv --no-maps --alike 90  # only text, and stricter groups
    tmp/main examples/dales.csv --decimal             # lines as y = 0.25x + 9.375

`--svg` replaces a file only if it's empty or begins with `<svg` and a space, as the program's own sheets
do. Any other file is left untouched, and the run stops with `won't replace` and the file's name, and no
report. A new file, a device or a pipe is simply written.

The exit code is 1 for a mistake in the survey or the list, 2 for a wrong option, input that can't be
read or a file that `--svg` won't replace, and 3 if output can't be written.

## Writing a survey

A survey is a CSV file in UTF-8, and `-` in place of its name reads it from standard input. Below its
header, it has a row for each village: its name, x (east) and y (north), and then the word that it uses
for each thing. Coordinates have to be whole numbers from -10^18 to 10^18. Cells can be separated by
commas, semicolons, tabs or bars, and the header's `x` and `y` show which.

If a thing has three or more words, each gets a boundary against all the others, unless you choose the
boundaries with a list, as described below.

These marks are no answer: a blank, `-`, `?`, `NA`, `N/A`, `n/a`, and an en dash (–), em dash (—) or
minus sign (−) on its own. Other spellings, such as `na`, are words. A village or a thing may still be
called `NA`.

A cell may be quoted, but only a heading may span lines. A survey with a line break in any cell below
the header is refused, since a stray quote, or `"` as a ditto mark, could have swallowed a village.

## Groups of words

A report with several boundaries ends by grouping those whose lines split the villages nearly alike:

    $ tmp/main - --no-maps <<END
    village,x,y,container,stream
    Ash,0,0,pail,beck
    Birch,2,0,pail,beck
    Cedar,4,0,bucket,brook
    Dale,6,0,pail,
    Elm,8,0,bucket,brook
    Fir,10,0,bucket,brook
    END
    container: bucket / pail
      6 of 6 villages answered.
      Best line: x = 3
        bucket where x > 3 (4 villages)
        pail where x < 3 (2 villages)
      1 exception:
        Dale  (6, 0)  says pail
      No perfect straight division exists, since the hulls with these corners overlap:
        bucket  (4, 0) (10, 0)
        pail    (0, 0) (6, 0)

    stream: beck / brook
      5 of 6 villages answered.
      Best line: x = 3
        beck where x < 3 (2 villages)
        brook where x > 3 (3 villages)
      No exceptions.

    Group 1: at least 100% alike, compared in at least 5 villages
      container: bucket / pail
      stream: beck / brook

Two words are 80% alike if, on each side, 80% of the villages that either line puts there are put
there by both. So lines that cut off different corners aren't alike, though they agree about most
villages. Only villages that count for both boundaries are compared, which without a list is all that
answered both questions. Every two words in a group are at least as alike as `--alike` says, which is 80
by default.

The strongest pairs are grouped first. Strength is the percent alike, rounded down, as if the lines
disagreed on one more village, so 80% in ten villages comes before 100% in two. It only sets the order,
and isn't printed. Equal strengths are settled by the parts of each boundary's title: its thing, its
first side's label and then its second's. So rearranging the columns, or a list's rows, doesn't change the
groups.

## Lines in decimals

A line is written exactly, in whole numbers, as in `4x + 586y = 189441`. `--decimal` writes it as
`y = -0.007x + 323.278` instead, or as `x = my + k` if it's steeper than 45°. That goes for the report
and the SVG's captions, with or without a list. Nothing else changes, and it does nothing to a draft.

    $ tmp/main - --no-maps --decimal <<END
    village,x,y,stream
    Ash,0,4,beck
    Birch,6,6,beck
    Cedar,3,9,beck
    Dale,0,0,brook
    Elm,6,2,brook
    Fir,9,3,brook
    END
    stream: beck / brook
      6 of 6 villages answered.
      Best line: y = 0.333x + 2
        beck where y > 0.333x + 2 (3 villages)
        brook where y < 0.333x + 2 (3 villages)
      No exceptions.

The two numbers are rounded to three places, with halves going away from zero. Trailing zeros are
dropped, and so is a term that comes to 0.

Rounding moves a line, and more so far from (0, 0). So the two numbers get the fewest places, from three up,
at which both of these hold for every village that counts:

- The village is on its own side, and off the line. With a village at (625, 319), the first line above
  would be `y = -0.0068x + 323.2782`.
- The written and the exact line are at most half a grid unit apart there, going by their y at the
  village's x, or for `x = my + k`, their x at its y. In UTM meters, `5000x - 7y = 2486500000` is
  `x = 0.0014y + 497300`, since `0.001y` would be 2 km out.

Copy all the digits, and the line that you plot runs where the map's does, and has just the exceptions
that are listed.

## Choosing which words stand against which

Real answers have variants, strays and villages that use two words, as in examples/streams.csv:

    village,x,y,stream
    Ash,0,0,burn
    Birch,2,0,burn
    Cedar,4,0,beck
    Dale,6,0,bek
    Elm,8,0,beck
    Fir,10,0,beck/brook
    Glen,12,0,brook
    Holt,14,0,gill
    Ings,16,0,brook

With `--draft` or `--list`, `/` parts the words in a cell. Repeats and marks for no answer are dropped,
and a cell with nothing left is no answer, as `N/A` and `n/a` still are. A side may now have several
words, and a village counts for it if it has a word on that side and none on the other.

`N/A` and `n/a` are no answer only as a whole cell, so `beck/N/A` has the words `beck`, `N` and `A`.
Inside a longer cell, write `?` instead, as in `beck/?`.

**1. Draft a list.** `--draft N` prints a row for every two words where at least N villages would count
for each side. It can't go with `--list` or `--svg`.

    $ tmp/main examples/streams.csv --draft 2 | tee tmp/list.csv
    thing,words,against
    stream,beck,brook
    stream,beck,burn
    stream,brook,burn

**2. Edit it.** Keep the rows that you want, in the order that you want them, and join variants with `/`.
An empty `against` means every other word. A list is read as a survey is, with any of the same
separators. This one is examples/streams_list.csv:

    thing,words,against
    stream,beck/bek,brook
    stream,burn,

**3. Get the report.** Only the list's boundaries are reported, drawn and grouped.

    $ tmp/main examples/streams.csv --list examples/streams_list.csv --no-maps
    stream: beck + bek / brook
      9 of 9 villages answered.
      Set aside, on both sides:
        Fir  (10, 0)  says beck/brook
      Set aside, on neither side:
        burn  2 villages
        gill  1 village
      Best line: x = 10
        beck + bek where x < 10 (3 villages)
        brook where x > 10 (2 villages)
      No exceptions.

    stream: burn / other words
      9 of 9 villages answered.
      Best line: x = 3
        burn where x < 3 (2 villages)
        other words where x > 3 (7 villages)
      No exceptions.

    No two words split the villages nearly alike.

A village that answered but counts for neither side is *set aside*. It affects no line, hull or group
for that boundary, and may lie on the line, as Fir does. It's an `o` on a terminal map, and a gray square
in the SVG. The second table is the place to look for variants that the list has missed.

A list is refused, with the line and the reason, in any of these cases:

- It has a wrong header, no rows, or CSV that a survey would be refused for.
- It names a thing that the survey lacks, or a word that no village gives for that thing.
- A row has no word in `words`, a word on both sides, or a side that no village counts for.
- A row has an earlier row's thing and sides, in whatever order, or spelled out in place of an empty
  `against`.

## Limits

- **A tie isn't mentioned.** Of the lines with the fewest exceptions, the one that divides the villages
  most evenly is reported. Equally good, equally even lines are settled by position. The report doesn't
  mention the tie, and it can decide which group a word is in.
- **Many villages or words take time.** A word takes time in proportion to n² log n for n villages. On
  four cores, that's about 20 ms for 1,000 and 10 s for 20,000. Every two words are then compared, and 313
  villages with 13,000 words take about 20 s in all. A column of ids or notes is slow, since each
  different cell is a word.
- **Memory grows with the pairs of words that are alike.** Those 13,000 words had scattered regions, and
  took 200 MB without `--svg`. But 6,000 words with nearly the same line took 1.1 GB.
- **Some slips in a survey go unnoticed.** A spreadsheet's `#N/A` is a word, and not a mark for no answer.
  A repeated row counts twice. A stray quote in the last heading can swallow a village, since all
  that's inside a heading's quotes is that heading.
- **Lists and drafts need care.** A `?` in `against` is the same as an empty cell, so it means every other
  word. A draft writes words as they are, and a spreadsheet may take its `-ing` or `=1+1` for a formula.
- **A far-off village shrinks every map,** even if it gave no answer, since each map shows all the villages.
- **A caption in the SVG can cut a very long equation short.** The report has it in full.

## What's proved

The compiler proves these rules for every survey, even with villages in a row or at the same position.
They're about what the program works out. The steps before and after that are only tested: reading the
files into tidy cells, and writing the report, the maps or a draft, including each line's equation.

**Answers**

- If a survey is accepted, each village has the name and position that its row gives.
- A cell that's just one of the marks listed above is no answer. Without `--list` or `--draft`, any other
  cell is that village's word. With those options, it's only tested that a village gets all the words in
  its cell, and no others.
- Without a list, every word gets a boundary, unless it's the only word for its thing. Those who say it
  count for one side, and those who say anything else for the other. If the other side is labeled with
  a word, all who count for it say that word.

**Lists and drafts**

- If a list is accepted, there's a boundary for each row, in order, with that row's thing and words, and
  no other. Some village gives each word, no word is on both sides, and some village counts for each side.
- A village counts for a side exactly when it has a word on that side and none on the other.
- For each boundary, every village that answered is on one side of the line, or set aside for one of the
  two reasons, and is counted once.
- Blanking the answer of a village that a boundary sets aside doesn't change that boundary's line, its
  exceptions or who counts for it.
- A draft's pairs of words are just those where at least N villages would count for each side.

**Lines**

- No straight line has fewer exceptions than the one that's found, among the villages that count. That
  covers every line with rational coefficients, however large, whichever side gets the villages on it.
- The line that's found runs through no village that counts. The search for it always ends, and never
  crashes, short of running out of memory.
- The exceptions are exactly the villages that count and are on the wrong side of that line.
- A village with no answer is never an exception, and taking it out doesn't move the line.

**Decimals**

- With `--decimal`, m and k are those of the line that was found, solved for y, or for x if it's steeper
  than 45°, and rounded with halves going away from zero.
- Every village that counts is on the same side of the rounded line as of the exact one, and none is on
  it. At each of them, the two lines are at most half a unit apart. That's checked for each line, and
  places are added until it's so.
- There are three places if three will do, and otherwise the fewest that will. Adding them always ends.

**Hulls**

- A boundary has two hulls to show exactly when no perfect straight division exists. They then overlap
  or touch, so that no straight line can run between them.
- Each is the convex hull of the villages that count for one side. Its corners are some of those
  villages, they run counterclockwise, and no three are in line.

**Groups**

- Two boundaries are compared by how their lines split the villages that count for both.
- Every two boundaries in a group are at least as alike as `--alike` says, and none is in two groups.
- No two groups could be joined, no boundary that's left over could be added to one, and no two that
  are left over are alike.
- Two alike boundaries are kept apart only if one of them has a partner in its own group, and that pair
  is at least as strong.
- A group's two figures are exactly the lowest percent, rounded down, and the fewest villages
  compared, of any two of its members.
- A line that leaves every village that counts on one side is in no group.

**Files**

- `--svg` replaces a file only if the program looked at it first, and it was empty or began with `<svg`
  and a space. That assumes that no other program is changing it. No file is changed in any other way.

## What's only tested

These are tried on chosen and generated inputs, so a mistake could still hide in them.

- Tests cover reading the file and the options, splitting and tidying the cells, accepting a good survey,
  and the message for a bad one. They check that each line below the header is a village of its own,
  unless it's empty or the survey is refused.
- Tests cover parting a cell at its slashes, in a survey or a list, accepting a good list, refusing a
  repeated row, and the message for a bad list. They also check a draft's order and quoting, and that it
  reads back as a list.
- The report's text is checked by test/recount.py, which draws surveys of up to eight things, with and
  without lists. It works out each row from the survey and the printed lines: the villages that are set
  aside and on each side, the exceptions, the hulls' corners, the groups and their headings. It also
  compares the number of exceptions with a brute-force search, and the SVG's captions with the report.
- The same script checks that `--decimal` changes only how lines are written. It runs each report again
  with that option, works out the decimals in exact fractions, and compares the rest of the report and
  the SVG.
- Tests check that the most even division wins a tie, which the report relies on when it says "No line
  between them does as well". They also check that the line runs midway between the sides, that the order
  of the rows doesn't move it, and that no boundary is reported twice.
- Tests check that `--svg` does replace the files that it may, its message for the others, and that it
  spares a file that's filled while the survey is being read.
- Tests check that the groups are just those that come of taking the pairs in order of strength and name,
  that the order of the columns or of a list's rows doesn't change them, and that grouping stays quick
  with thousands of words.
- The maps are only tested, including the area where hulls overlap. They're rounded to their characters
  or pixels, so trust the text where a village is very near a line.
- The script test/sheet.py checks that an SVG's key has each side's whole label, that an exception's name
  is beside its village, and that keys, names and titles are on the sheet and clear of the other maps. It
  measures them with librsvg, in the machine's own sans-serif font, and is skipped without librsvg.
- It isn't proved that grouping, writing and drawing never crash. Their indexes and sums are checked as
  they run.

## Working on it

`stet prove` proves the claims, and `stet test --scripts` runs the tests. A module's own tests are beside
it in src/, the tests of whole commands are in src/scenes/, and the scripts in test/ try the built program.
NOTES.md has the rules that must always hold, and the finer points that this page leaves out.
