# Reviews

## 2027-01-09, at 8c23937

One bug, in what `--svg` will replace. I found no wrong line, exception or group.

### Bug: `--svg` replaces a survey or a list whose lines end in carriage returns

That's how a spreadsheet saves "CSV (Macintosh)". The program refuses to read such a file, so a user
would pipe it through `tr`:

    printf 'village,x,y,stream\rAsh,0,0,beck\rElm,4,0,brook\r' > mac.csv
    tr '\r' '\n' < mac.csv | tmp/main - --svg mac.csv

- **Right answer:** exit 2, `--svg names a survey`, and mac.csv left alone. README.md says that `--svg`
  won't replace a survey or a list. NOTES.md protects any file that begins with a survey's or a list's
  header in UTF-8, as this one does, and calls a carriage return a line break.
- **What it did:** printed the report, exited 0, and replaced mac.csv with the maps. The survey is lost.

It's the same with no pipe, as in `tmp/main examples/streams.csv --svg mac.csv`, and for a list, such as
`thing,words,against\rstream,beck,brook\r`.

### For the owner to decide

Each of these follows README.md or NOTES.md, and each could hurt a user. I saw them all.

1. **`--svg` can replace a survey in UTF-16.** With tabs and CR LF, as a spreadsheet saves "Unicode
   Text", `iconv -f utf-16 s.txt | tmp/main - --svg s.txt` exits 0 and the survey is lost. NOTES.md
   protects only UTF-8, but README.md's promise has no such limit. Should `--svg` replace only an SVG?
2. **Far from (0, 0), a decimal line can be well away from the one on the map.** With `a` at
   (500000, 5500000) and (500014, 5510000), and `b` 10,000 east of each, the line is
   `5000x - 7y = 2486500000`. `--decimal` writes `x = 0.001y + 497300`, which passes the villages 2,200
   further west: 2.2 km, in UTM metres. No village that counts changes sides, but a plotted line is no
   longer midway. Should that take more places too?
3. **Some marks for a missing answer count against a line.** A spreadsheet's `#N/A` is a word, and with
   `--list` it's two. For the row `stream,beck,` it counts for "other words", and in my trial made an
   exception of a `beck` village. `beck/N/A` is set aside as on both sides.
4. **A stray quote in the last heading can swallow a village.** `village,x,y,"stream` followed by
   `Ash,0,0,beck"` exits 0 without Ash. The only sign is the title, `stream Ash,0,0,beck`.
5. **A row that's pasted twice counts twice,** with no warning, even with the same name and position.
6. **Words that look the same can differ.** `beck`, and `beck` followed by U+200D or U+FE0F, get three
   boundaries with titles that look alike. UTF-16 with no byte-order mark can also pass for UTF-8, and
   then `bɛk` is reported as `b[k`.
7. **A column of notes or ids takes minutes,** since each different cell is a word with a search of its
   own. One such column took 14 s for 1,000 villages, and 109 s for 2,000.
8. **Memory depends on how many words are alike.** README.md's 200 MB for 313 villages and 13,000 words
   held for scattered regions. With most lines close together it was 2.8 GB, and a list of 27,000
   drafted rows took 2.4 GB.
9. **One far-off village with no answer can shrink a terminal map** until all the others are a single `*`.

### What I tried that held

- 46,000 drawn surveys of up to 12 villages: in rows, at shared positions, in thin strips and at ±10^18.
  Each had the fewest exceptions and the most even tie, by brute force. The printed sides, whole and
  decimal, gave just the listed exceptions, and so did the SVG's line, to within a pixel. Shuffling the
  rows, respelling a word and dropping the silent villages never moved a line.
- The 24 cases in examples.jsonl and ticket.jsonl.
- Every Unicode character but NUL, `/` and line breaks, alone and inside a word, and 5,000 accented words
  in three encodings. Markup, quotes and separators in names and words gave a well-formed SVG, and a
  draft that read back as a list.
- `--svg` aimed at a survey through a symbolic or a hard link, and at a list through a symbolic one.
  A full disk, bad options, a draft piped into `--list`, a report piped in as a survey, a file given
  twice over, and one replaced during a run. A file that's cut short is refused, unless the cut is in a
  row's last cell or at its end, where no program could tell.
- 20,000 villages at random, on a grid, in a row, on a circle and at two positions: under 10 s each.
  313 villages and about 13,000 words: 17 to 26 s.

I checked the SVG by its markup and coordinates, not by eye.

## 2027-01-09, at 2a154aa

A second review, of what the first left out: the groups, lists and drafts against a model, and the maps
by eye. One new bug, which is only in the drawing. I found no wrong line, exception, hull or group.

**The first review's bug is still there, and matters more.** It also loses a survey whose lines end in
CR CR LF, which is what comes of converting CR LF twice: `tr -d '\r' < s.csv | tmp/main - --svg s.csv`.

### Bug, minor: on a tall, narrow map, an exception's name runs off the sheet

    tmp/main - --svg tmp/tall.svg <<END
    village,x,y,a,b,c
    A,0,0,p,p,p
    B,100,0,p,p,p
    C,50,300,p,p,p
    Newton-le-Willows,60,100,q,q,q
    D,0,600,q,q,q
    E,100,600,q,q,q
    F,100,290,p,p,p
    END

- **Right answer:** all three maps name Newton-le-Willows. NOTES.md says that a map names its exceptions,
  and this name is short enough to be written whole.
- **What it did:** the map for `c`, in the sheet's left column, reads `on-le-Willows`. The rest is past
  the sheet's edge. I saw that in librsvg, with DejaVu Sans.

### Suspected, and not seen: a browser may swap the SVG's key for Arabic, Persian or Hebrew words

Give `Ash,0,0,نهر` and `Elm,4,0,وادي` under `village,x,y,stream`. The key is one line of text: a blue
dot, Ash's word, an orange dot and Elm's word. Unicode's rules for right-to-left text, as FriBidi applied
them to such a line in Hebrew, put the second word after the blue dot, and the first after the orange.
A reader would then get the whole map backward. librsvg draws it rightly, and I had no browser, so
please open it in one.

### For the owner to decide

These go on from the first review's nine. I saw them all.

10. **A tie between lines isn't mentioned, and can decide a group.** Six villages at x = 1 to 6 say
    `a a b a b b` for one thing and `p p q q q q` for another. They're grouped as 100% alike. With every
    x negated, the exception is another village and there's no group. Should the report say that
    another line does as well?
11. **Lines at right angles can be 100% alike.** Things whose lines are `x = 5` and `y = 5` were grouped,
    since only (0, 0) and (10, 10) answered both. The heading does say "at least 2 villages".
12. **"It leaves every village on the side of beck" means just those that count.** With the row
    `stream,beck,brook`, `gill` at x = 0 and 2, and `beck beck brook beck beck` at 10 to 14, that's said
    of `x = 9`. The caption says that the line "misses the region", though it runs through the map.
13. **The SVG's key can give both colors the same label.** `I have not seen him` and `I have not seen he`
    both become `I have not seen…`. A long title or key in capitals also runs into the next map's.
14. **A caption can cut a line's equation short,** with `…` in place of its last digits. NOTES.md names
    only titles, labels and names. That happened to 5 of 30 lines with coordinates in ten-millionths of a
    degree, and to none in UTM metres.
15. **A second `--list` silently replaces the first,** even if the first names no file.
16. **A mark for no answer in `against` means every other word.** So the unfinished row `stream,beck,?`
    is accepted, as `beck / other words`.
17. **A draft writes `-ing` and `=1+1` as they are,** and a spreadsheet may take those for formulas when
    the user opens it to edit. I didn't try one.
18. **Maps don't scale to a large survey.** With 3,000 villages, a group's terminal map is nearly all `o`,
    which hides its lines. With 313 villages and about 12,600 words, `--svg` took 1.5 GB of memory, and
    wrote 543 MB for a sheet that's 2.4 million pixels tall.

### What I tried that held

- About 9,800 drawn surveys of up to 129 villages and nine things, half of them with lists, against a
  model of my own written from the rules in README.md and NOTES.md. Their 13,600 groups had the right
  members, order and figures, at six settings of `--alike`. So did the set-aside tables, the hulls'
  corners and 5,000 drafts. Each line ran midway across the widest gap, and each village had the right
  mark on the terminal map.
- 8,000 small surveys, up to ±10^18. The SVG's hulls and their overlap were within 0.2 pixels of the
  exact ones, and a terminal map's line marked only cells that the line crosses.
- Five sheets by eye, with long labels, set-aside villages, a shared position and a hull of two corners.
- A byte-order mark before a quote, a trailing Ctrl-Z, ditto marks, swapped `x` and `y`, a thing called
  `x`, one village, and files given by `<(…)`. The report was the same on one, two and three cores.
- `--svg` aimed at a survey through `/dev/stdin` and `/dev/fd/3`, at a folder, and at one file from two
  runs at once. A refused survey leaves the old maps alone, and new maps keep the file's permissions.
- 20,000 villages on a circle with alternating words, with both kinds of map: 8 s and 1 GB. 12,600 words
  with `--alike 1`: 12 s. A draft for 20,000 villages and 3,000 words: under a second.
