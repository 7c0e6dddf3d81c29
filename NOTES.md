# Notes

## Open questions
- **Does nonzero padding stop a conversion?** SPEC.md only says that it's reported. Here the output
  is saved with zero padding, and the exit code is 3, so that a build script can't miss it.
- **How can a value be too wide, if both compilers get the same records?** Here a field can be
  declared differently for one platform, and platforms can differ in the size of `int` and `long`
  and in the sign of a plain bit field.
- **"Stops the conversion", but also "lists any values".** The first value that doesn't fit stops
  the writing, and nothing is saved. The rest of the input is still read, to list the others.
- **What's in a data file?** Here it's records of one kind, end to end, with no header.
- **Does either compiler let a bit field share a word with an ordinary member?** Here it never does,
  since that rule has no one meaning when bit order and byte order disagree. But System V compilers
  allow it: `unsigned char tag; unsigned level : 4;` takes 4 bytes in gcc, and 8 here with
  `word_bits = declared`. A wrong size is only noticed if it doesn't divide the file's.
- **Should a width of 0 align the next member?** Here it only ends the current word. So
  `unsigned char a : 3; unsigned : 0; unsigned char b : 3;` has b in byte 1 with
  `word_bits = declared`, and gcc has it in byte 4. Padding with a width can stand in.
- **Should an empty input be refused?** Here it converts to an empty output. So if the program that
  feeds a pipe dies before it writes, or between two records, a good output is replaced by a shorter
  one, and the exit code is 0.

## Rules that must always hold
1. Every field keeps its numeric value, including negative ones.
2. Converting back restores all my named fields.
3. A value that doesn't fit its new field stops the conversion, and I'm told its record. A value
   that does fit never stops it.
4. Nonzero bits in padding are always reported.
5. Fields are where my platform's rules put them, and the drawing shows those same places.
6. I never get half an output file, and my input is never changed.

## Other rules
- `word_bits = 8` with straddling and `max_align = 1` gives a packed stream.
- A plain `char` bit field is unsigned if either `plain_char` or `plain_bit_fields` says so.
- A negative value doesn't fit an unsigned field, even one of the same width.
- A field that's wider than its type, or than a word that it can't straddle, is refused, but only
  when a command uses that record on that platform.
- A struct needs at least one named field. Names are ASCII, and comments may be in any code page.
- A word of a C type, such as `const`, `volatile` or `__int64`, can't be a name.
- A description's lines may end in LF, CR LF or CR, in any mix.
- A `//` comment that ends in a backslash is refused, unless the next line is blank or another `//`
  comment. C would take that line into the comment, but in Shift JIS it depends on the compiler.
- An input that ends in a partial record is refused. A file's findings then aren't listed, and nor
  are those in the last 64 KB or so of a pipe.
- The output can't be the input or the description, or a pipe, since it's saved all or nothing. The
  input can be a pipe.
- A conversion is refused if standard output is redirected to the description, the input or the
  output. Standard error isn't checked, since the refusal would go there too.
- If an input file's size or time changes while it's read, nothing is saved. A file that's only
  renamed or replaced by another is converted as it was.
- If the findings can't be printed, as after `| head`, nothing is saved.
- Findings are printed in order, but a write may end in the middle of a line, so two runs that go at
  once shouldn't share an output for them.
- A run that's interrupted leaves a hidden file beside the output, which the next conversion to that
  output removes.
