# Notes

## Open questions
- **Should package.stet let repack read any path, to close one gap in rule 14?** If the output is a
  folder by mistake, and the input or the description is named by a symbolic link that leads out of
  that folder, Stet's runtime denies the lookup, and says so on standard error before repack can see
  where that goes. With `2>>` to an input as well, that line is appended to it. Only `may read anything`
  stops this, and for now the narrow limit stays.

## Rules that must always hold
1. Every field keeps its numeric value, including negative ones.
2. Converting back restores all my named fields.
3. A value that doesn't fit its new field stops the conversion, and I'm told its record. A value
   that does fit never stops it.
4. Nonzero bits in padding are always reported.
5. Fields are where my platform's rules put them, and the drawing shows those same places.
6. I never get half an output file, and my input is never changed.
7. A pipe that gives nothing never changes my output.
8. Every byte of my input is in just one record or gap, or else nothing is saved.
9. Read by its own counts, the new file has the same records in each part, with the same values, and
   converting back restores them.
10. Misfits and nonzero padding in any part or gap are reported at their true offsets.
11. A level that's saved is a whole number of the new platform's sectors, with less than one sector of
    filler.
12. Nonzero filler is always reported, at its true offset.
13. Filler is never converted as a record.
14. No conversion changes or removes my input or my description.
15. A cut pipe loses no finding of a whole record.

Rules 1 to 5 hold whether or not a platform shares words, and all of them hold with `--file`. Filler
is a gap.

## Other rules
- `word_bits = 8` with straddling and `max_align = 1` gives a packed stream.
- A plain `char` bit field is unsigned if either `plain_char` or `plain_bit_fields` says so.
- A negative value doesn't fit an unsigned field, even one of the same width.
- A field that's wider than its type, or than a word that it can't straddle, is refused, but only
  when a command uses that record on that platform. `--file` uses the struct of every part, even an
  empty one.
- A platform with `share_words = yes` and rules that don't go with it is refused, even if the
  command doesn't use that platform.
- After a value that doesn't fit, the rest of the input is still read, to list all the others.
- A struct needs at least one named field. Names are ASCII, and comments may be in any code page.
- A word of a C type, such as `const`, `volatile` or `__int64`, can't be a name.
- A description's lines may end in LF, CR LF or CR, in any mix.
- A comment that's refused for a continued line is named by the line where it starts.
- An array's length, `sector_bytes` or a number in a count can't have a leading zero, which C would
  read as octal. A number in a count may be of any size.
- A table is never a one-record part, even if its count is 1, so its fields can't be terms.
- A negative term is refused even if the product isn't negative.
- The gap before an `aligned` part has to be in the input, even if that part is empty and the last.
- A `[]` part that needs a count is refused before the input is opened, even if the output is
  `/dev/null`. Other files of the description, and the part's struct by itself, can still be used.
- The summary counts the records of all parts together, and nonzero gaps apart from records.
- A pipe that has a negative term or bytes left over has its findings listed up to there.
- The output can't be the input or the description, or a pipe, since it's saved all or nothing.
- An empty pipe or device is refused even if the output is `/dev/null`.
- A named pipe is read once it has a writer. If its writer left without writing before repack opened
  it, as can happen with `/dev/stdin < fifo`, repack waits for another, and the output stays as it was.
- A conversion is refused if standard output is redirected to the description, the input or the
  output.
- Only `convert` checks where standard error goes, and only once its command line has been read.
- If an input file's size or time changes while it's read, nothing is saved. A file that's only
  renamed or replaced by another is converted as it was.
- If the findings can't be printed, as after `| head`, nothing is saved.
- Findings are printed in order, but a write may end in the middle of a line, so two runs that go at
  once shouldn't share an output for them.
- A run that's interrupted leaves a hidden file beside the output, which the next conversion to that
  output removes. One that ran beside others has a number in its name, and is only removed if those
  before it are in use. As an input or a description, it's refused if they exist at all.
