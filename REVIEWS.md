# Reviews

## 2027-01-07, of commit 1038502
One bug was found, and it needs a rare kind of comment. The first point for the owner matters more.

### Bug: a member is dropped if a line break splits the `*/` before it
Use the two platforms of examples/level.bits, and this struct. Its second line ends in a backslash.

    struct A {
      unsigned short a : 4;  /* kind *\
    /
      unsigned short b : 4;  /* mood */
      unsigned short c : 8;
    };

Convert the two bytes `12 30`, with `--from kestrel --to heron`.
- **The right answer** is `21 30`, since a is 1, b is 2 and c is 0x30. README.md says that comments are
  written as in C, which joins those two lines, and `gcc -E` shows all three members. Refusing the
  description, as for a `//` comment that ends in a backslash, would do too.
- **What it did:** it left out b, saved `31 02` and exited with 0, with no finding or warning. On
  heron, that reads as b = 3 and c = 2.

### For the owner to decide
README.md or NOTES.md already names each of these but the last. Each was seen in the built program.
1. **Sectors don't work with a last part that has no count,** which is what the sample level has. Give
   kestrel `sector_bytes = 2048` in examples/whole.bits, and fill the 24 bytes of examples/whole.bin out
   to 2048. It has one door. Each run below warns on standard error, but so does a sound one.
   - With filler of 0x00 or 0x01, it exits with 0 and saves 1,013 doors. The 0x01s are never reported,
     though the ticket says that nonzero filler always is.
   - With filler of 0x41, it exits with 1, for 1,012 misfits in doors that don't exist.
   - If heron has `sector_bytes = 32` too, as in the ticket, the level with zero filler is refused, since
     "26 bytes of filler would read back as more of doors".

   Should such an input be refused, or is a warning enough? See the open questions in NOTES.md.
2. **A field that holds an offset isn't updated.** A header said that the next part was at byte 2, and
   still said so when the part had moved to byte 4. The exit code was 0, with no warning.
3. **A pipe that's cut between two records looks whole.** The first 20 bytes of examples/enemies.bin
   replaced the old output with two records of the three, and the exit code was 0.
4. **An edit that keeps the input's size and time isn't seen.** A 6 MB input was overwritten during a
   conversion, and its time put back. A mix of the two versions was saved.
5. **Standard error can be sent into the input.** `2>> in.bin` appends the summary to it. With
   `2> in.bin` the shell empties the input, and repack then empties the old output too, and exits with 0.
6. **The hidden file of an interrupted run is removed even if it's the next run's input,** as when
   someone tries to salvage `.out.….saving~` by converting it to `out`.
7. **Large arrays are slow to start, and take about 800 times their size in memory.** A struct of 16
   arrays like `u32 a[65536]` (4 MB) took 16 s and 3.2 GB for two records. A level of 64 parts, each a
   struct of one `u16 a[65536]` (8 MB in all), took 27 s and 2.8 GB. The same bytes took 0.6 s as one
   table of that struct, and 0.04 s as a table of single `u16`s. If real levels have such arrays, this
   needs tuning, or a line in README.md.

### Also tried, with nothing wrong
- 34,000 generated conversions against a new model of README.md's rules, comparing the output, the
  findings and the exit code. They had every platform rule, arrays, counts, aligned parts, sectors up to
  65536, values at their limits, pipes, and inputs that were too short or too long. For a third of them,
  the drawing was read back and the plan's listing was run.
- 3,000 structs against gcc's default and `ms_struct` layouts, as aligned parts.
- 50 odd descriptions: old code pages, C that isn't supported, and bad values of `sector_bytes`.
- Counts that overflow 64 bits, 20,000 parts, 100,000 fields, and findings 5 GB into a file.
- Links to the input and the output, closed, full and nonblocking standard output, a limit on file size,
  pipes that stall for 70 s or give a byte at a time, and repack piped into itself.
- An input that's cut, extended, replaced or removed during a run, four signals, and two runs at once.

## 2027-01-07, second review, of commit 5fc5316
This looked where the first didn't. It found one small bug, which loses findings but no data. The code
hasn't changed, so the first review's bug is still there, and its points are still open.

### Bug: a pipe that ends inside a large record loses megabytes of findings
Use the two platforms of examples/level.bits, and this struct of 64 KB, in big.bits:

    struct A { u32 gold on heron u16; u8 map[65532]; };

Give it 61 records and part of another. No record's gold fits.

    head -c 4000000 /dev/zero | tr '\0' A | repack convert big.bits /dev/stdin out --from kestrel --to heron

- **The right answer** is about 60 misfits, and then the refusal. NOTES.md says that a pipe's findings
  are listed "up to the last 64 KB or so of the part that's at fault".
- **What it did:** it listed none, in 4 MB. It did refuse the input, with exit 2. The 61 whole records
  alone give 61 lines. With 127 records and one byte, it listed only 64. With records of 16 KB, it
  listed none of 63 that had nonzero padding. With the sample's records of 10 bytes, the note holds.

### For the owner to decide
Each was seen in the built program. NOTES.md names the last two.
1. **Should a `//` comment that ends in `??/` be refused?** Compilers with trigraphs, such as
   `gcc -std=c99`, read that as a backslash, and take the next line into the comment. gcc's default
   doesn't. So, as with Shift JIS, it depends on the compiler, but repack gives no warning:

       struct A {
         u8 a;  // what is this??/
         u8 b;
         u8 c on heron u16;
       };

   It kept b, and converted `01 02 03 04 05 06` as two records, with exit 0. With trigraphs, those are
   three records of a and c. It also keeps the next line after a backslash and a vertical tab or a NUL,
   where gcc drops it even by default.
2. **`/dev/stdin` starts again from the top if it's a file.** In
   `{ head -c 10 > /dev/null; repack convert … /dev/stdin …; } < examples/enemies.bin`, the 10 bytes that
   were skipped are converted too: 3 records, with exit 0. Through a pipe, it's 2. Linux opens
   `/dev/stdin` that way for any program, but someone who skips a header like this would get it back as
   records. If standard input is a socket, it's refused with exit 2.
3. **Arrays take memory even in structs that aren't used,** which adds to the first review's point 7.
   Each `u8 a[65536]` in the description takes 8 MB. With 100 such structs, converting six bytes by
   another struct took 806 MB.
4. **Two runs that share a log garble it.** Two runs of a million findings each, with `>> log`, left 502
   broken lines, such as `Enemy[13942] at o 5`.
5. **An empty named pipe can hold up a script.** With `/dev/stdin < fifo`, and a writer that had left
   without writing, repack was still waiting when it was stopped after 5 s. The output was as before.

### Also tried, with nothing wrong
- 1,142 generated levels against a new model, comparing the output, the findings and the exit code. Their
  tables, of up to 40 MB, ended on and beside the edges of batches and of 8 MB stretches, and had long
  runs of like findings. Each was run from a file, from a pipe and on one core. Another 386 smaller ones
  were run under valgrind, which has no AVX-512.
- 20,000 generated comments against gcc, which differed only as above and in the first review's bug.
  Every byte but a backslash or a line's end, and cut UTF-8, just before a comment's end.
- The signs of 26 spellings of a type, as members and bit fields, against gcc's four settings for them.
- Outputs such as `in/`, `nope/../in`, `link/../in` and `/dev/fd/3`, dangling and looping links, names of
  255 bytes or in CP1250, and options in any order. The input was never changed.
- Standard streams that are deleted files, terminals or closed together, a terminal that hangs up, and
  a limit on open files.
- Twelve signals while it waits on a pipe, ignored or not. The output's folder or hidden file removed
  during a run, the output made a link to the input during one, and 200 runs into one folder at once.
- Times for 50,000 structs, 200,000 comments, drawings and plans of the longest arrays, and 2,000 large
  tables. Records of 1 MB from a pipe. bench/load.py took 3.0 s, against README.md's 2.9 s.
