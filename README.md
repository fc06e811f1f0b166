# isogloss: straight lines between dialects

Reads a dialect survey, and finds for each word the straight boundary with the fewest exceptions. It
lists the exceptions, draws the maps, shows the overlapping hulls where no perfect straight division
exists, and groups the words whose lines split the villages nearly alike.

## Running it

    stet build                                        # writes tmp/main
    tmp/main examples/dales.csv                       # the report, with maps in the terminal
    tmp/main examples/dales.csv --svg tmp/dales.svg   # also saves the maps, in color
    tmp/main examples/dales.csv --no-maps --alike 90  # only text, and stricter groups

A survey is a CSV file in UTF-8, or `-` for standard input. It has a row for each village: its name,
x (east) and y (north), and then the word that it uses for each thing. A blank, `-` or `?` is no
answer. If a thing has three or more words, each gets a boundary against all the others.

    $ tmp/main - --no-maps <<END
    village,x,y,container,stream
    Ash,0,0,pail,beck
    Birch,2,0,pail,beck
    Cedar,4,0,bucket,brook
    Dale,6,0,pail,
    Elm,8,0,bucket,brook
    Fir,10,0,bucket,brook
    END
    container: bucket / pail
      6 of 6 villages answered.
      Best line: x = 3
        bucket where x > 3 (4 villages)
        pail where x < 3 (2 villages)
      1 exception:
        Dale  (6, 0)  says pail
      No perfect straight division exists, since the hulls with these corners overlap:
        bucket  (4, 0) (10, 0)
        pail    (0, 0) (6, 0)

    stream: beck / brook
      5 of 6 villages answered.
      Best line: x = 3
        beck where x < 3 (2 villages)
        brook where x > 3 (3 villages)
      No exceptions.

    Group 1: at least 100% alike, compared in at least 5 villages
      container: bucket / pail
      stream: beck / brook

Two words are 80% alike if, on each side, 80% of the villages that either line puts there are put
there by both. Only villages that answered both questions are compared. Every two words in a group
are at least as alike as `--alike` says, which is 80 by default.

The exit code is 1 for a mistake in the survey, 2 for a wrong option or a file that can't be read,
and 3 if output can't be written. A word takes time in proportion to n² log n for n villages: on four
cores, about 20 ms for 1,000 and 10 s for 20,000.

## What's proved

For every survey, including those with villages in a row or at the same position:

- No straight line has fewer exceptions than the division that's found for a word. That covers every
  line with rational coefficients, however large, whichever word gets the villages that are on it.
- The exceptions that are found are exactly the villages that answered and are on the wrong side.
- A village with no answer is never an exception, and taking it out doesn't move the line.
- Every two words in a group are alike in the sense above, and no word is in two groups.

## What's checked on every run

The reported line is placed midway between the two sides of the division. The program checks that it
makes just that division and runs through no village that answered, and stops if it doesn't. That
this check never fails is only tested.

## What's only tested

- Reading the survey, sorting its answers into two sides, and writing the report. A script recounts
  the printed exceptions from the printed line, and compares their number with a brute-force search.
- That the most even division wins a tie, and that the order of the rows doesn't move a line.
- Passing each line's sides to the grouping, that words which could be grouped are, and the figures
  in a group's heading.
- The hulls, that they overlap exactly when there are exceptions, and the maps. Maps are rounded to
  their characters or pixels, so trust the text where a village is very near a line.
