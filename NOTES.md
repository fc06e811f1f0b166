# Notes

## Rules that must always hold
1. No straight line has fewer exceptions than the one reported, among the villages that count.
   Without a list, every village that answered counts.
2. The exceptions listed are exactly the villages that count and are on the wrong side of the line
   that's printed, and no village that counts lies on that line. In decimals, the line leaves each
   village that counts on its own side, and is within half a unit of the exact line there.
3. Villages in a row or at the same position are handled exactly: nothing is decided by rounding,
   and no line parts two villages at one position.
4. A village that has no answer, or is set aside, affects no line, hull or group for that boundary.
   Every mark for no answer gives the same report as a blank, and blanking a set-aside village's answer
   never moves the boundary.
5. Every two words in a group split the villages nearly alike, and no word is in two groups. The order
   of the columns, or of a list's rows, never changes which words are grouped together.
6. Overlapping hulls are shown exactly when no perfect straight division exists.
7. Every line below the header, unless its cells are all empty, is a village of its own, or the survey
   is refused.
8. For each listed boundary, every village that answered is on one side of the line or set aside, and
   is counted once.
9. `--decimal` changes only how lines are written. The counts, exceptions, hulls, groups and drawn maps
   are the same as without it.
10. `--svg` never changes an existing file, unless it's empty or begins with `<svg` and a space.

## Other rules
- Neither the order of the rows nor the spelling of two words moves a line, even in a tie. If every
  position has as many of one word as of the other, spelling decides which side is whose, or with a
  list, which side is in `words`.
- If every line between the villages that count does worse than putting them all on one side, the
  best line runs just west of them. It isn't drawn, and its word joins no group. Other villages may be
  on either side of it, so the report and the caption speak only of those that count.
- A village with no answer may lie on a line, as a set-aside one may.
- With `--decimal`, whether a line is steeper than 45° is decided before rounding, so one that's barely
  steeper can read `x = y`. Whether a term is 0, `x` or `-x` is decided after rounding.
- A word can be left out of a group though it's like some of the members. Words for the same thing can
  share a group. There's no minimum number of villages, so two are enough.
- To settle equal strengths, things and labels are compared by Unicode code points. If they're all the
  same, as `a/b` and a word `a + b` can make them, the words in `words` and then in `against` decide. The
  pair whose earlier boundary comes first wins, and then the pair whose later one does.
- Boundaries, groups and their members are printed in the order of the columns, or of the list.
- Case matters in a word, and in a list's things. Extra spaces, control characters, zero-width spaces,
  soft hyphens and the way that an accent is encoded don't. Invisible characters that can shape letters,
  such as a zero-width joiner or non-joiner, are part of a word, since Persian and Indic scripts spell
  with them. But a cell that looks like a mark for no answer always is one, whatever invisible characters
  it holds. A space inside a mark, as in `N A`, makes it a word.
- Empty rows are skipped, and any other row needs as many cells as the header, which in a list has just
  its three columns. Two villages can have the same name, but two things can't.
- A line break is a line feed or a carriage return, and one below the header is refused even in a row
  that's otherwise empty. Other spacing, such as U+2028, ends no line of a CSV file, and is read as a space.
- In a survey or a list, broken CSV or a line break in a cell is reported first, and otherwise the first
  row with a mistake. A survey's mistakes come before a list's, and before a list that can't be read. A
  list that isn't UTF-8 is a mistake, with exit code 1.
- Where marks share a cell of a terminal map, `*` stands for both sides, and otherwise an exception
  hides the rest. A set-aside village's `o` hides `?`, but no word. A group's map shows every village as
  `o`.
- An SVG map names its exceptions if it has at most 12, and cuts long titles and names short. A name runs
  toward the middle of its map's column, so it may reach past a narrow map's edge. If a name or a title
  might not fit, all the sheet's columns are widened.
- In an SVG map's key, each side has a row of its own, with its dot and its whole label, and the other
  marks share a last row. A label wraps at its spaces, or inside a word that's too long for a row. The
  font isn't known, so a label may wrap before its row looks full.
- `--svg` looks at its file before the survey is read, and again just before saving. It goes by the file
  that the name leads to, so `/dev/stdout` is refused if output is being added to a file that has to be
  kept. A folder, or a file that has something in it and can't be read, gives exit code 3.
- An empty `against` is labeled `other words`, even if the thing has only one other word.
- Answers on neither side are counted by their whole cells, so `gill/sike` and `sike/gill` have a row each.
- A draft with no rows is just the header. `--alike` and `--no-maps` do nothing to a draft.
