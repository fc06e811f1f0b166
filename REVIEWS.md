# Reviews

## 2027-01-09, at 8c23937

One bug, in what `--svg` will replace. I found no wrong line, exception or group.

### Bug: `--svg` replaces a survey or a list whose lines end in carriage returns

That's how a spreadsheet saves "CSV (Macintosh)". The program refuses to read such a file, so a user
would pipe it through `tr`:

    printf 'village,x,y,stream\rAsh,0,0,beck\rElm,4,0,brook\r' > mac.csv
    tr '\r' '\n' < mac.csv | tmp/main - --svg mac.csv

- **Right answer:** exit 2, `--svg names a survey`, and mac.csv left alone. README.md says that `--svg`
  won't replace a survey or a list. NOTES.md protects any file that begins with a survey's or a list's
  header in UTF-8, as this one does, and calls a carriage return a line break.
- **What it did:** printed the report, exited 0, and replaced mac.csv with the maps. The survey is lost.

It's the same with no pipe, as in `tmp/main examples/streams.csv --svg mac.csv`, and for a list, such as
`thing,words,against\rstream,beck,brook\r`.

### For the owner to decide

Each of these follows README.md or NOTES.md, and each could hurt a user. I saw them all.

1. **`--svg` can replace a survey in UTF-16.** With tabs and CR LF, as a spreadsheet saves "Unicode
   Text", `iconv -f utf-16 s.txt | tmp/main - --svg s.txt` exits 0 and the survey is lost. NOTES.md
   protects only UTF-8, but README.md's promise has no such limit. Should `--svg` replace only an SVG?
2. **Far from (0, 0), a decimal line can be well away from the one on the map.** With `a` at
   (500000, 5500000) and (500014, 5510000), and `b` 10,000 east of each, the line is
   `5000x - 7y = 2486500000`. `--decimal` writes `x = 0.001y + 497300`, which passes the villages 2,200
   further west: 2.2 km, in UTM metres. No village that counts changes sides, but a plotted line is no
   longer midway. Should that take more places too?
3. **Some marks for a missing answer count against a line.** A spreadsheet's `#N/A` is a word, and with
   `--list` it's two. For the row `stream,beck,` it counts for "other words", and in my trial made an
   exception of a `beck` village. `beck/N/A` is set aside as on both sides.
4. **A stray quote in the last heading can swallow a village.** `village,x,y,"stream` followed by
   `Ash,0,0,beck"` exits 0 without Ash. The only sign is the title, `stream Ash,0,0,beck`.
5. **A row that's pasted twice counts twice,** with no warning, even with the same name and position.
6. **Words that look the same can differ.** `beck`, and `beck` followed by U+200D or U+FE0F, get three
   boundaries with titles that look alike. UTF-16 with no byte-order mark can also pass for UTF-8, and
   then `bɛk` is reported as `b[k`.
7. **A column of notes or ids takes minutes,** since each different cell is a word with a search of its
   own. One such column took 14 s for 1,000 villages, and 109 s for 2,000.
8. **Memory depends on how many words are alike.** README.md's 200 MB for 313 villages and 13,000 words
   held for scattered regions. With most lines close together it was 2.8 GB, and a list of 27,000
   drafted rows took 2.4 GB.
9. **One far-off village with no answer can shrink a terminal map** until all the others are a single `*`.

### What I tried that held

- 46,000 drawn surveys of up to 12 villages: in rows, at shared positions, in thin strips and at ±10^18.
  Each had the fewest exceptions and the most even tie, by brute force. The printed sides, whole and
  decimal, gave just the listed exceptions, and so did the SVG's line, to within a pixel. Shuffling the
  rows, respelling a word and dropping the silent villages never moved a line.
- The 24 cases in examples.jsonl and ticket.jsonl.
- Every Unicode character but NUL, `/` and line breaks, alone and inside a word, and 5,000 accented words
  in three encodings. Markup, quotes and separators in names and words gave a well-formed SVG, and a
  draft that read back as a list.
- `--svg` aimed at a survey through a symbolic or a hard link, and at a list through a symbolic one.
  A full disk, bad options, a draft piped into `--list`, a report piped in as a survey, a file given
  twice over, and one replaced during a run. A file that's cut short is refused, unless the cut is in a
  row's last cell or at its end, where no program could tell.
- 20,000 villages at random, on a grid, in a row, on a circle and at two positions: under 10 s each.
  313 villages and about 13,000 words: 17 to 26 s.

I checked the SVG by its markup and coordinates, not by eye.
