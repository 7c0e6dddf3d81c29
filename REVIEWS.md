# Reviews

## 2027-01-07, of commit 1038502
One bug was found, and it needs a rare kind of comment. The first point for the owner matters more.

### Bug: a member is dropped if a line break splits the `*/` before it
Use the two platforms of examples/level.bits, and this struct. Its second line ends in a backslash.

    struct A {
      unsigned short a : 4;  /* kind *\
    /
      unsigned short b : 4;  /* mood */
      unsigned short c : 8;
    };

Convert the two bytes `12 30`, with `--from kestrel --to heron`.
- **The right answer** is `21 30`, since a is 1, b is 2 and c is 0x30. README.md says that comments are
  written as in C, which joins those two lines, and `gcc -E` shows all three members. Refusing the
  description, as for a `//` comment that ends in a backslash, would do too.
- **What it did:** it left out b, saved `31 02` and exited with 0, with no finding or warning. On
  heron, that reads as b = 3 and c = 2.

### For the owner to decide
README.md or NOTES.md already names each of these but the last. Each was seen in the built program.
1. **Sectors don't work with a last part that has no count,** which is what the sample level has. Give
   kestrel `sector_bytes = 2048` in examples/whole.bits, and fill the 24 bytes of examples/whole.bin out
   to 2048. It has one door. Each run below warns on standard error, but so does a sound one.
   - With filler of 0x00 or 0x01, it exits with 0 and saves 1,013 doors. The 0x01s are never reported,
     though the ticket says that nonzero filler always is.
   - With filler of 0x41, it exits with 1, for 1,012 misfits in doors that don't exist.
   - If heron has `sector_bytes = 32` too, as in the ticket, the level with zero filler is refused, since
     "26 bytes of filler would read back as more of doors".

   Should such an input be refused, or is a warning enough? See the open questions in NOTES.md.
2. **A field that holds an offset isn't updated.** A header said that the next part was at byte 2, and
   still said so when the part had moved to byte 4. The exit code was 0, with no warning.
3. **A pipe that's cut between two records looks whole.** The first 20 bytes of examples/enemies.bin
   replaced the old output with two records of the three, and the exit code was 0.
4. **An edit that keeps the input's size and time isn't seen.** A 6 MB input was overwritten during a
   conversion, and its time put back. A mix of the two versions was saved.
5. **Standard error can be sent into the input.** `2>> in.bin` appends the summary to it. With
   `2> in.bin` the shell empties the input, and repack then empties the old output too, and exits with 0.
6. **The hidden file of an interrupted run is removed even if it's the next run's input,** as when
   someone tries to salvage `.out.….saving~` by converting it to `out`.
7. **Large arrays are slow to start, and take about 800 times their size in memory.** A struct of 16
   arrays like `u32 a[65536]` (4 MB) took 16 s and 3.2 GB for two records. A level of 64 parts, each a
   struct of one `u16 a[65536]` (8 MB in all), took 27 s and 2.8 GB. The same bytes took 0.6 s as one
   table of that struct, and 0.04 s as a table of single `u16`s. If real levels have such arrays, this
   needs tuning, or a line in README.md.

### Also tried, with nothing wrong
- 34,000 generated conversions against a new model of README.md's rules, comparing the output, the
  findings and the exit code. They had every platform rule, arrays, counts, aligned parts, sectors up to
  65536, values at their limits, pipes, and inputs that were too short or too long. For a third of them,
  the drawing was read back and the plan's listing was run.
- 3,000 structs against gcc's default and `ms_struct` layouts, as aligned parts.
- 50 odd descriptions: old code pages, C that isn't supported, and bad values of `sector_bytes`.
- Counts that overflow 64 bits, 20,000 parts, 100,000 fields, and findings 5 GB into a file.
- Links to the input and the output, closed, full and nonblocking standard output, a limit on file size,
  pipes that stall for 70 s or give a byte at a time, and repack piped into itself.
- An input that's cut, extended, replaced or removed during a run, four signals, and two runs at once.
