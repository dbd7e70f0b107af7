# Reviews

## 2027-01-07, of 8bc0075

One small bug, in the picture. I found no wrong list, word or count, and no panic.

### Bug

**A plant whose stems are all short isn't scaled up to its bed, and can be drawn as a speck.** With this in two.txt:

    species big 25
    A=B
    B=F[+7B][-7B]
    species small 25
    A=11B
    B=F[+7B][-7B]

run `garden --rules two.txt --grafts 0 --seasons 12 --height 8 --width 60`.

- **The right answer** is two trees that look alike. They have the same shape, and NOTES.md says "Each plant is scaled to fit its own bed, so heights in the picture can't be compared."
- **The program** draws `big` eight rows high, and `small`, which has 18,427 cells, as `⢠⡄`, as if it had hardly grown. There's no warning. Alone in a bed of 200 columns and 40 rows it gets two rows. A milder case is `species a 25` with `A=3F[+A][-A]`, which gets 9 of the default 20 rows. The report is right.

### For the owner to decide

README.md or NOTES.md names the first four gaps, so I haven't counted them as bugs.

1. **`--share` saves nothing on a twig that has a stem or a bud,** though its ticket shares every twig. README.md's own vine takes 667 words with `--grafts 100`, with or without `--share`, and the run doesn't say why. This is the open question in NOTES.md.
2. **Rare grafts make a slowly growing species take minutes.** With `species rope 0` and `A=FA`, `--seasons 9999999 --words 10500000 --show nothing` takes 0.3 s with `--grafts 0` and 66 s with `--grafts 0.01`. With `--grafts 0.001` I stopped it after nine minutes. The ticket for `--rules` allows this. But rule 6 of NOTES.md promises ten million cells in seconds "whatever the file says", and rare grafts are the case that SPEC.md is about.
3. **A large shared twig makes the picture take minutes.** With `A=F[+7A][-7A]`, and a `graft` list that's `+*` 5,000 times, `--seasons 99 --grafts 100 --share` takes 179 s in the default heap. It takes 0.6 s without `--share`, and 0.3 s with `--share --show nothing --walk`. A twig a tenth as long takes 20 s. On `A=F`, a million grafts of the large twig fill 8 MB of heap, and `--show lists` prints 10 GB.
4. **Millions of long stems are slow to draw.** `species a 1.2345` and `A=[F]+A`, with `--seasons 9999999 --words 10500000 --grafts 0 --width 1000 --height 1000`, takes 21 s.
5. **A byte order mark is only ignored at the start of the file,** which NOTES.md doesn't say. Two such files joined by `cat` are refused, at a `species` line that looks right.

### What I tried

- **17,764 random gardens** of up to five million words, with heaps that fill, and with and without `--share`. In every view, built-in species matched the same rules from a file, on one to four cores. The lists were the same with `--walk`, and a garden that fitted read and looked the same when shared, in no more words. Below 60,000 words, a reader of my own rebuilt each plant's lists, counts and saving from `--show words`, and found each word in just one plant.
- **The limits.** The edges of each option, 2^56 seasons, heaps of 0 to 4 words, the largest heap with `--share`, and rules that just fit it or just don't. Also 20,000 plants, 200,000 species, 300,000 `graft` lines, and small gardens in the largest heap with little address space.
- **Rules files** with CR LF, a bare CR, a NUL, odd spaces and names such as `species`. One was cut short at every byte, replaced during a run, and reached through a link and a slow pipe. I also gave the program its own output.
- **Output** to a full disk, a closed descriptor and a reader that waits a minute.
- All 22 cases in examples.jsonl and ticket.jsonl match.

## 2027-01-07, a second look, of 6d3e14d

One very small bug, in an exit code. I found no wrong list, word, count or picture, and no panic. The code hasn't changed since the review above, so its bug and its five gaps are still open.

### Bug

**`--help` exits with a panic's code if its output can't be written.** Run `garden --help > /dev/full`.

- **The right answer** is exit code 1, with the reason. NOTES.md says "If output can't be written, as on a full disk, printing stops there, and the command says why and exits with 1." `garden > /dev/full` does that.
- **The program** says "The program couldn't write its standard output.", with no reason, and exits with 101. It does the same with a closed descriptor.

### For the owner to decide

1. **With `--share`, asking for one more season can stop growth a season sooner.** Take `species pole 30`, `A=FFFFFFFF` and `graft [+F+F+F]`, with `--share --grafts 100 --words 50`. `--seasons 2` makes all eight grafts, in 46 words. `--seasons 3` makes only four, and says "The heap filled in season 2". So with such a twig, a longer run isn't a shorter one continued, and its sizes can't be compared season by season. This follows from README.md's exception for the last season, and belongs with the open question in NOTES.md.
2. **The picture can take six times the heap's memory,** where README.md says four or five. With `species a 10`, and a rule for `A` that's `[F]` 50 times and then `A`, `--seasons 99999999 --words 200000000 --grafts 0` takes 4,544 MiB for 763 MiB of words. With `--show nothing` it takes 811 MiB.

### What I tried

The first review mostly compared the program with itself, so I compared it with versions of my own.

- **4,149 random gardens** of up to 316,000 words, against plain linked lists in Python with the same random numbers. They mixed built-in and random species, with and without `--share`, and about half filled their heaps. The lists, the counts of each tag, the words used, the season that filled the heap and the picture, in color on a terminal, all matched.
- **49,059 rules files,** most with a slip or two, against a parser written from the ticket for `--rules`. Both accepted the same files, and blamed the same lines.
- **The largest heap, word by word.** For three gardens of 2^29 words, two of them shared, a reader of my own rebuilt the lists and counts from `--show words`. In 30 gardens of 10 to 100 million words, built-in species had the same color picture as their rules from a file.
- **The build from before `--share`** (8d6bbdf). Without the option, 400 gardens were byte for byte the same in it, in today's build and in a release from a clean clone. On five large gardens, today's build was as fast.
- **Time and memory** with 1 to 100,000 built-in plants in 100 million words, each species alone in the largest heap, and pens that shrink for millions of levels. The slowest took 6 s.
- **The surroundings.** Signals while it reads, grows and prints, and output to a nonblocking pipe or socket while it's stopped and continued. A limit on file size, lost standard error, a small stack, and 1 to 256 cores with little address space. Rules typed at a terminal, from a pipe that stalls for 200 s and from a FIFO that's opened late, and about 25 odd file names.
