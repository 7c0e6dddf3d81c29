# Notes

## Rules that must always hold
1. Every field keeps its numeric value, including negative ones. Read by its own counts, the new file
   has the same records in each part.
2. Converting back restores all my named fields.
3. A value that doesn't fit its new field stops the conversion, and I'm told its record and its true
   offset. A value that does fit never stops it.
4. Nonzero padding, whether in a record, a gap or the filler, is always reported at its true offset.
5. Fields are where my platform's rules put them, and the drawing shows those same places.
6. I never get half an output file, and no conversion changes or removes my input or my description.
   README.md says when a message can still reach one of them.
7. A pipe that gives nothing never changes my output.
8. A cut pipe loses no finding of a whole record.
9. Every byte of my input is in just one record or gap, or else nothing is saved. Filler is a gap, and
   is never converted as a record.
10. A level that's saved is a whole number of the new platform's sectors, with less than one sector of
    filler.

## Other rules

### Descriptions
- Lines may end in LF, CR LF or CR, in any mix. Names are ASCII, and comments may be in any code page.
- A comment that's refused for a continued line is named by the line where it starts.
- A word of a C type, such as `const`, `volatile` or `__int64`, can't be a name.
- A width, an array's length, `sector_bytes` or a number in a count can't have a leading zero, which C
  would read as octal. A number in a count may be of any size.
- A struct needs at least one named field.
- `word_bits = 8` with straddling and `max_align = 1` gives a packed stream.
- A plain `char` bit field is unsigned if either `plain_char` or `plain_bit_fields` says so.
- A platform with `share_words = yes` and rules that don't go with it is refused, even if the
  command doesn't use that platform.
- A field that's too wide for its type or its word is only refused when a command uses that record on
  that platform. `--file` uses the struct of every part, even an empty one.

### Parts
- A table is never a one-record part, even if its count is 1, so its fields can't be terms.
- A negative term is refused even if the product isn't negative.
- The gap before an `aligned` part has to be in the input, even if that part is empty and the last.
- A `[]` part that needs a count is refused before the input is opened, even if the output is
  `/dev/null`. Other files of the description, and the part's struct by itself, can still be used.

### Findings
- A negative value doesn't fit an unsigned field, even one of the same width.
- After a value that doesn't fit, the rest of the input is still read, to list all the others.
- A pipe that has a negative term or bytes left over has its findings listed up to there.
- The summary counts the records of all parts together, and nonzero gaps apart from records.
- If the findings can't be printed, as after `| head`, nothing is saved.
- A write may end in the middle of a line, so two runs that go at once shouldn't share an output for
  their findings.

### Files and pipes
- The output can't be a pipe, since it's saved all or nothing.
- An empty pipe or device is refused even if the output is `/dev/null`.
- A named pipe is read once it has a writer. If its writer left without writing before repack opened
  it, as can happen with `/dev/stdin < fifo`, repack waits for another, and the output stays as it was.
- An input file that's only renamed or replaced by another while it's read is converted as it was.
- The hidden file of a run that was beside others has a number in its name, and is only removed if
  those before it are in use. As an input or a description, it's refused if they exist at all.
