# repack

When a game moves to a new console, the new compiler may pack the same C struct differently, with
another byte order, bit order or padding. The old level data then reads as nonsense. repack converts
such data from the old layout to the new one, so that every field keeps its value. You describe the
records and both platforms in a text file, and it converts the records and lists whatever can't be
carried over.

## Convert a file

Run these commands from the top of the checkout. The first one builds the program.

    stet build -o tmp/repack

[examples/level.bits](examples/level.bits) describes an old console called kestrel, a new one called
heron, and one kind of record. `convert` takes that description, an input and an output.

    $ tmp/repack convert examples/level.bits examples/enemies.bin tmp/new.bin --from kestrel --to heron
    repack: converted 3 records

Converting the result back gives the bytes that you started with.

    $ tmp/repack convert examples/level.bits tmp/new.bin tmp/back.bin --from heron --to kestrel
    repack: converted 3 records
    $ cmp examples/enemies.bin tmp/back.bin

repack prints a *finding* for each value that doesn't fit its new field, which is called a *misfit*, and
for each record whose padding isn't zero. If there's a misfit, nothing is saved.

    $ tmp/repack convert examples/level.bits examples/trouble.bin tmp/new.bin --from kestrel --to heron
    Enemy[1] at offset 10: gold is 70000, but heron holds only 0 to 65535
    Enemy[2] at offset 20: padding has 0xcd in byte 5
    repack: nothing was saved: 1 value doesn't fit; nonzero padding in 1 record

Findings go to standard output, and the summary goes to standard error. To check a file without saving
anything, give `/dev/null` as the output.

The input holds records of one kind, end to end, and they're counted from 0. If the description has
several kinds, choose one with `--record NAME`. An input can also be a [whole level](#a-whole-level),
with a header and tables.

| Exit code | What happened | The output |
|-|-|-|
| 0 | The records were converted. | It's saved. |
| 1 | Some values don't fit. | It's left as it was. |
| 2 | The command was refused, or it failed. | It's left as it was. |
| 3 | The records were converted, but some padding wasn't zero. | It's saved, with zero padding. |

The code is 2 for a mistake in the command or the description, a partial record, an input that doesn't
match its parts and filler, a last part that [needs a count](#sectors), an empty pipe, an input that
changed meanwhile, or a failed read or write. If the disk fails at the very end of a save, the code is
2, but the output may be the whole new one.

To convert your own data, [describe it](#descriptions), and check the drawing against your compilers.
[The last section](#whats-proved-and-whats-tested) says how far you can rely on the result.

## See the layouts and the plan

`layout` draws a record as both platforms lay it out.

    $ tmp/repack layout examples/level.bits --from kestrel --to heron
    Enemy
          kestrel, 10 bytes                  heron, 12 bytes
    byte   7   6   5   4   3   2   1   0      7   6   5   4   3   2   1   0
       0  |kind               |B  |x 11:10|  |x 1:0  |B  |kind               |
       1  |x 9:2                          |  |x 9:2                          |
       2  |x 1:0  |y 11:6                 |  |y 5:0                  |x 11:10|
       3  |y 5:0                  |E3:2   |  |.......|y 11:6                 |
       4  |E1:0   |.......................|  |...|mood                       |
       5  |...............................|  |...............................|
       6  |gold 31:24                     |  |...............................|
       7  |gold 23:16                     |  |...............................|
       8  |gold 15:8                      |  |gold 7:0                       |
       9  |gold 7:0                       |  |gold 15:8                      |
      10                                     |...............................|
      11                                     |...............................|

    key  field  kestrel      heron
    A    kind   unsigned 5   unsigned 5
    B    awake  unsigned 1   unsigned 1
    C    x      signed 12    signed 12
    D    y      signed 12    signed 12
    E    mood   signed 4     signed 7
    F    gold   unsigned 32  unsigned 16  only 0 to 65535 will fit

`x 9:2` is bits 9 down to 2 of x, and dots are padding. A key stands in where a name doesn't fit.

`plan` prints the checks, shifts and masks that convert one record.

    $ tmp/repack plan examples/level.bits --from kestrel --to heron
    in0 is bytes 0 to 7, big-endian
    in1 is bytes 8 to 15, big-endian, with the last 6 unused

    too wide if in0 & 0x000000000000ffff        gold
    stray bits if in0 & 0x000000003fff0000
    out0 |= (in0 & 0xf800000000000000) >> 59    kind
    out0 |= (in0 & 0x0400000000000000) >> 53    awake
    out0 |= (in0 & 0x03ffc00000000000) >> 40    x
    out0 |= (in0 & 0x00003ffc00000000) >> 16    y
    out0 |= (in0 & 0x00000003c0000000) << 2     mood
    out0 |= sign(in0, 33) & 0x0000007000000000  mood
    out1 |= (in1 & 0xffff000000000000) >> 48    gold

    out0 is bytes 0 to 7, little-endian
    out1 is bytes 8 to 15, little-endian, with the last 4 unused

Fields that move the same distance between the same two words share a line. `sign(in0, 33)` is bit
33 of in0, repeated in all 64 bits. Records of up to 8 bytes are converted several at a time, by the
plan for that many in a row.

## Descriptions

A description is a text file of platforms, structs and, for whole levels, files. A platform gives the
rules by which its compiler lays out a struct. A rule that has no default has to be given.

    platform kestrel {
      byte_order = big;
      bit_order = high_first;
      word_bits = 16;
      straddle = yes;
      max_align = 2;
    }

| Rule | Choices | Meaning |
|-|-|-|
| `byte_order` | `little`, `big` | It says how each word, and each ordinary member, is stored. |
| `bit_order` | `low_first`, `high_first` | It says which end of a word is filled first. |
| `word_bits` | `8`, `16`, `32`, `64`, `declared` | It's the size of the words that hold bit fields. With `declared`, it's that of the field's type, and a type of another size starts a new word. |
| `straddle` | `yes`, `no` | It says whether a field that's too wide for the rest of a word runs on into the next, or starts a new one. If it runs on, the first word gets its low bits under `low_first`, and its high bits under `high_first`. |
| `max_align` | `1`, `2`, `4`, `8` | A word or an ordinary member is aligned to its size in bytes, up to this. A record's size is rounded up to the largest alignment in it. |
| `int_bits` | `16`, `32` (default), `64` | It's the size of `int`. |
| `long_bits` | `32` (default), `64` | It's the size of `long`. |
| `plain_char` | `signed` (default), `unsigned` | It's the sign of a `char` that doesn't give one. |
| `plain_bit_fields` | `signed` (default), `unsigned` | It's the sign of a bit field that doesn't give one, as in `int x : 3`. |
| `share_words` | `yes`, `no` (default) | It says whether members of any kind and size can share a word, by the rules [below](#shared-words). `yes` needs `word_bits = declared`, and either `little` with `low_first` or `big` with `high_first`. |
| `sector_bytes` | `1` (default) to `65536`, in decimal | With `--file`, a file is filled out to a multiple of this many bytes, as [Sectors](#sectors) explains. |

Records and comments are written as in C, with one member to each declaration:

    struct Door {
      short x;                         // an ordinary member
      unsigned locked : 1;             // a bit field
      u8 : 3;                          // padding
      u32 : 0;                         // ends the current word, and aligns what follows
      s16 angle : 10 on heron s8 : 8;  // declared differently for one platform, described above
      u8 name[16] on heron u16;        // an array
    };

The types are `char`, `short`, `int`, `long` and `long long`, with or without `signed` or `unsigned`,
and `u8` to `u64` and `s8` to `s64`. There are no unions or nested structs. To carry over a `float`,
declare it as `u32`.

A line is *continued* if it ends in a backslash or `??/`, apart from any spaces, tabs, form feeds,
vertical tabs or NULs after that. Compilers differ on whether they join such a line to the next. So
whatever the command, a description is refused, with the comment's line, if:
- joining continued lines would make a `*/` that ends a block comment, or
- a `//` comment is continued, unless the next line is blank or another `//` comment.

An array is that many ordinary members, called `name[0]` and so on in drawings, plans and findings.
Its length is decimal, from 1 to 65536. `on` changes each element's type, and it can't have a width.

With `share_words = no`, an ordinary member has a word to itself. Directly after a bit field of
nonzero width, named or not, a width of 0 ends that word. It also moves on to where a new word for its
own type would start, and that word's alignment counts toward the record's. The word itself takes no
room. Anywhere else, a width of 0 does nothing.

### Shared words

With `share_words = yes`, `unsigned char tag; unsigned level : 4;` takes 4 bytes, with level in byte 1.
A record's bits are taken in order, byte by byte, from the end that `bit_order` names. A type's
alignment is its size, up to `max_align`.
- A bit field starts at the next free bit, whatever came before it. With `straddle = no`, it must lie
  within a stretch that has its type's size and starts at a multiple of its type's alignment. If it
  wouldn't, it starts at the next such multiple.
- An ordinary member starts at the first multiple of its alignment that's at or after the next free
  bit, even inside such a stretch.
- A width of 0 moves on to that same place for its type, whatever came before it.
- Only named members count toward the record's alignment. Its size covers all members, and any move by
  a width of 0, and is rounded up to that alignment.

With `word_bits = declared`, `max_align = 8` and `straddle = no`, `share_words = yes` matches gcc's
default on x86-64, and `no` matches its `ms_struct`, unnamed padding and widths of 0 included. gcc is
`little` and `low_first` there, with `long_bits = 64` on Linux. **Other compilers may treat unnamed
members differently,** so check the drawing's size and places against your own compiler's.

## A whole level

A level often has several *parts*, such as a header and the tables that it counts.
[examples/whole.bits](examples/whole.bits) describes a header and three tables, for kestrel and heron.

    struct Header {
      u8 tag[2];
      s8 width;
      s8 height;
      u8 enemy_count;
    };

    // The structs Tile, Enemy and Door go here.

    file Level {
      Header head;
      Tile tiles[head.width * head.height];
      Enemy enemies[head.enemy_count] aligned;
      Door doors[];
    };

`convert --file NAME` converts such a file in one go. It can't go with `--record`.

    $ tmp/repack convert examples/whole.bits examples/whole.bin tmp/new.bin --from kestrel --to heron --file Level
    repack: converted 6 records

This table shows what became of each part.

| Part | In the input | Offset | In the output | Offset |
|-|-|-|-|-|
| head | `4c 56 02 01 02` | 0 | `4c 56 02 01 02` | 0 |
| tiles | `4128 0050` | 5 | `0415 0108` | 5 |
| a gap | `00` | 9 | `00 00 00` | 9 |
| enemies | `1f7e00000164 080500000007` | 10 | `c3ef000064010000 a100000007000000` | 12 |
| doors | `0307` | 22 | `0307` | 28 |

**A field that holds an offset or a size in bytes keeps its value, though parts may move** and records
may change size. If the header had the enemies' offset, it would still say 10, and they're now at 12.
repack can't tell such a field from any other, so you have to correct it yourself.

These are the rules for a `file` block:
- A file has one or more parts, with distinct names, each of a struct that's described above it. A
  part is one record, or a table with its count in brackets.
- A count is one term, or several multiplied. A term is a decimal number, or a field of an earlier
  one-record part, which stands for its value in the input. An array or its element can't be a term.
- Only the last part may have empty brackets, and then it takes the rest of the input.
- Parts lie end to end. An `aligned` part, even an empty one, starts at the next multiple of its
  struct's alignment on that platform, counted from the file's start. The gap before it is padding,
  and is written as zeros.

Findings come in the input's order, with the part's name, the record's number in that part, and its
offset in the whole input. A nonzero gap has one line, which counts bytes from the gap's offset. A
count that doesn't fit its new field is a misfit like any other, and its table is still checked.

    $ tmp/repack convert examples/whole.bits examples/whole_trouble.bin tmp/new.bin --from kestrel --to heron --file Level
    tiles[1] at offset 7: padding has 0x05 in byte 1
    before enemies at offset 9: padding has 0x41 in byte 0
    enemies[1] at offset 16: gold is 70000, but heron holds only 0 to 65535
    doors[1] at offset 24: lock is 8, but heron holds only -8 to 7
    repack: nothing was saved: 2 values don't fit; nonzero padding in 1 record and 1 gap

The exit code is 2, and the message names the part, if a term is negative, the input ends before a
part does or inside a record, or bytes are left over after the last part and its filler. An ordinary
file then lists no findings, since the platform is probably wrong. A large table converts about as
fast as the same records alone, in as little memory.

### Sectors

If a platform has a rule such as `sector_bytes = 2048;`, then with `--file`, the last part is followed
by filler, up to the next multiple of that size, counted from the file's start. If the part ends on
such a multiple, there's none. The input is read by the `--from` platform's rule, and the output is
filled with zeros by the `--to` platform's. Drawings, plans and plain records ignore the rule.

Filler is a gap like any other. If it isn't zero, it gets one line, after all other findings:

    after enemies at offset 10: padding has 0x41 in byte 0, 0x7f in byte 5

An input that lacks any of its filler, or goes on past it, is refused, and the last part is named.

**If the last part has empty brackets, neither platform's `sector_bytes` may be larger than that part's
record on that platform.** Longer filler could hold a record, and nothing would say where the records
end. So the exit code is 2 whatever the input holds, and nothing is listed or saved, until you give the
part a count. Within the limit, the part takes every whole record, and what remains is its filler.

## Pipes

The input can be a pipe, such as `/dev/stdin`. An input that gives no bytes is refused, unless it's an
ordinary file, which converts to an empty output. **A pipe that's cut between two records looks
whole,** so if its writer dies there, a shorter output is saved with no warning. Where that matters,
write to a file first, and convert it only if the writer succeeded. A pipe that ends too soon, such as
inside a record, has the findings of all its whole records and gaps listed, and is then refused. An
ordinary file that ends too soon lists none.

## How your files are protected

A conversion is refused if its output is the input or the description, or if standard output is
redirected to any of the three.

An interrupted run leaves a hidden file, such as `.out.bin.19f5523cd6722ec0.saving~`, which the next
save to that output removes. If that file is the input or the description, under any name, the code is
2 and no file changes. To salvage it, rename it, or convert it to another output. repack can't tell
where a pipe's bytes come from, so rename it before you pipe it in.

**If the code is 2 and there's no message,** standard error goes to an ordinary file that's the input,
the output or the description, under some name. Nothing is saved or printed, since a message would go
into that file. repack can't stop the shell from emptying it first, as `2> in.bin` does.

**A message can still reach an input** that standard error is appended to, as with `2>> in.bin`, in
these cases:
- The command is `layout` or `plan`, or its command line can't be read. Only `convert` checks where
  standard error goes, and only once it has read its command line.
- The output is a folder by mistake, and the input or the description is named by a symbolic link that
  leads out of that folder. The narrow access in [package.stet](package.stet) doesn't let repack follow
  that link, and Stet's runtime says so on standard error before repack can see where that goes.

## Speed and memory

A large file is converted on two cores, about as fast as the disk takes the output. A whole game of
235 million records (1.2 GB), in 30 files, goes there and back in about 2.9 s and 5 MB of memory,
with 23 million findings listed. Just writing and syncing as many bytes takes 2.6 s.
`python3 bench/load.py FOLDER tmp/repack` makes that load and times it. Findings are slower where the
padding differs from record to record, at about 10 million a second.

**An array costs as much as that many members.** Before any record was read, `u64 a[65536]` took about
1 s and 450 MB, and a struct of sixteen `u32` arrays of that length took about 8 s and 3.3 GB.

## What's proved and what's tested

repack is written in Stet, whose compiler proves *claims* about the code. What's proved holds for every
input, and what's tested has only been tried on some. In short, it's proved that values are kept and
that every misfit and all nonzero padding are found. It's only tested that a description is read
rightly, that its fields are where your compiler puts them, and that the result really reaches the disk.

`stet prove --thorough` checks the proofs, and `stet test --thorough --scripts` runs the tests.
`stet prove --list-claims` lists the claims, and src/proofs/ has their lemmas. The claims about values
and findings use the terms of [src/meaning.stet](src/meaning.stet), which says what a record's or a
file's bytes mean, and [src/wording.stet](src/wording.stet), which says what's printed about them.
Neither calls the program's code.

### What's proved

These hold for any record, input and platforms, of the code that `convert` really runs, with `--file`
or without. A conversion *succeeds* if it exits with 0 or 3, and filler counts as a gap.
- A conversion only succeeds if no term of a count is negative, and every byte of the input is in just
  one record or gap.
- Read by its own counts, the output then has the same records in each part, in order, and nothing
  else but its gaps. Every field has the same value as before, even if it's negative. Padding and gaps
  are zeros.
- With `--file`, that output is a whole number of the new platform's sectors, with less than one sector
  of filler.
- Filler is never converted as a record. If a conversion succeeds, no other number of records in a last
  part with empty brackets would give an input of that size.
- Converting a record back restores every named field, and no value is too wide on the way back. If
  its padding was zero, the whole record is restored.
- A conversion only succeeds if every value fits, and only says that some don't if that's so.
- If a conversion gets to the end of its input, the findings are exactly one line for each value that
  doesn't fit, and one for each record or gap whose padding isn't zero. They're in order, with the
  right record number, offset, value and bytes. Nonzero filler comes last.
- If a pipe is refused for ending before a part does, the findings are exactly those of the whole
  records and gaps that it gave. A pipe that ends inside its filler is only tested.
- An input that gives no records is only converted if it's an ordinary file.
- No two fields overlap, and none reaches outside its record. A field that may not straddle lies in one
  aligned word. A struct's layout is refused just if a member is wider than its type, or than a word
  that it can't straddle.
- The output is the only file that's saved, and only after it's found not to be the input. A save also
  makes a hidden file beside the output, and removes one that an interrupted run left there.

### Where the proofs stop

- They start from a description that's already parsed, with the record or parts and the platforms
  chosen.
- They end at the bytes that the program works out for the output and the findings. That it really
  writes and prints those bytes, filler included, is only tested.
- They don't say which word a field goes in or where in it, what size and sign a type has, or what a
  struct's alignment is. Values are proved to be kept between whatever places the layouts give.
- They suppose that the input doesn't change while it's read. A conversion fails if the file's size
  or time has changed, but it can't see an edit that keeps both.
- They don't say that a good input is accepted, that a run ends without a panic, or what it has printed
  if it exits with 2 for any reason but a cut pipe.
- They trust Stet's compiler and library, including the vector instructions that it builds, and that
  work on two cores gives a plain loop's result.

### What's checked at run time

If one of these checks fails, the program panics and saves nothing.
- Each batch starts where the last one ended, and the batches from two cores reach the end of their
  table. The claims about a whole file rest on these checks. It's proved that the batches of a stretch
  are cut with no gap or overlap.
- The fast code that converts records, called the engine, flags a record or a group of small ones if
  something is wrong there, and those are read again field by field. Each flagged group has to have a
  finding of its own, of the kind that it was flagged for. Records that aren't flagged aren't read
  again, since it's proved that the engine misses none.
- Indexes and arithmetic that aren't proved safe are guarded.

### What's only tested

- A description is parsed rightly, and its fields are where the platform's rules put them. Conversions
  are compared with a plain model on generated platforms and records, there and back, and with gcc's
  own structs, for six sets of rules that gcc can follow. The structs have unnamed padding and widths of
  0 too, unless they're packed. Comments are compared with gcc's reading of them, with trigraphs and
  without.
- `--record`, `--file`, `--from` and `--to` choose the right record, parts and platforms, and sectors
  apply just with `--file`.
- An input that matches its parts is never refused for its size or counts. One that doesn't has the
  part named, and no findings listed if it's an ordinary file. Generated files, with their counts, gaps,
  alignments and sectors, are compared with the model, there and back. Real pipes are cut at drawn
  places, with `--file` and without.
- A part is only refused for lack of a count if a sector is larger than its record.
- The drawing and the plan's listing are right. Tests read them back.
- The summary and the exit codes are right, and the output can't be the description. Neither the
  findings nor the messages can be printed into any of the conversion's files, except as
  [described above](#how-your-files-are-protected).
- A hidden file is never removed if it's the input or the description. This is tried with the files
  that killed runs really leave.
- Nothing is saved from an input that changes. A simulation changes it before each file operation.
- An empty pipe or device leaves the output as it was, and an empty file is converted.
- The output is saved all or nothing. A simulation tries kills, power cuts and failing disks.
- The built program finishes, and saves and prints what it should, on five million records and on a
  level of twelve million, from a file and from a pipe. The engine and the findings are also compared
  with the plain versions in src/plain.tests.
- The commands on this page print what it shows.
