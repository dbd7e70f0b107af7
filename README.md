# A Garden in Half the Cells

`garden` grows fractal plants in a CDR-coded list heap, draws them in the terminal, and reports what their lists cost against two-word cells. Build it with `stet release -o out/garden`.

```
$ out/garden
                                                  ⡰
                                             ⠠⡀⢀⢤⣊
                                         ⢀    ⡳⠁                  ⢀
                                         ⠈⣶ ⢠⠮⠮⢤⠤⠄                ⢸
                                     ⡀    ⠚⢦⡃                   ⠠⠔⢺⠒⠤
                                     ⢱⠂⢠  ⡰⣳⣃⣀⣔✿⣀⡀                ⢸
        ⠠⡀⡰ ⢠⡀⡀⢱⡠⠂ ⡀                 ⠉⠹⡏ ⢰⠉  ⠹⠆⠈              ⠠⢼⠖⠒⢺⠒⠒⡮⠤
    ⢀⡀⣀⢠ ⠈⢣⢐⠞⠛⣄⡸   ⡳⠉ ⡀         ⡄    ⠐⠓⠞⢢⢇⡄  ⡀                    ⢸
   ⠠⠤⠵⢄⣫⡀  ⡏   ⢣ ⢰⣸⡥⠤⠮⢄         ⢘⡇⣠  ⡀  ⣮⡽⠒⣀⣺⠥⣤⠶⢤⢄⡀          ⡀⢵⣄⣀⡠⢼⠤⣀⣀⣶⢁⡀
    ⠈⡱⡶⢏⢳⠦⣱⡇⢰⣔⠈⢽⣴⡹⡵ ⣀⡀           ⢘⢇⣀⣾⡂ ⡸⠒⠉⠉⢹⢯⠄⠘⠄⠈           ⠉⠋⢱⠏  ⢸  ⠨⢖⠉⠋⠁
    ⢄⣄⢜⠒⠿⡀⢀⠷⡁⠒⠓⡼⡀⡇⡧⠚⠛⡅⡸⠶        ⠈⠉⠋⠺⡃  ⡇ ⡀  ⢈⠃              ⢀⣀    ⢸    ⡀⣀
⠠⣰⡨⠾⣫⣻⡇  ⠙⡎ ⠈⢆⡸ ⠑⡏  ⢀⠏ ⢀⡼⠄ ⢄     ⠠⠴⡽⡾⠓⢴⣁✿⡆ ⣐⣞ ⢠⡼ ⢀⠄        ⣤⡨⠟⣥⣀⡠⠤⢼⠤⢄⣀⣠⡟⠏⣠⡄
 ⢊⣭⢵⡓⠢⢼⣄⡀ ⢱   ⡇  ⡇⢀⡠⠜⠒⠒⠣⢤⣔ ⠘⡎⢀⡄ ⡀     ⣼⣬⠷⢖⣀⣽⡔⠒⢿⡋⠹⢍⠙⠋⠉    ⠒⠗⢩⡋⢭⣜   ⢸   ⢸⣬⠍⣯⠹⠓
  ⢑⢟⣺⠋⠁ ⠈⠉⠚⢆  ⡇ ⡠⠓⠉      ⠁ ⠈⠉⢯⢀⣶⡃ ⣴⠅  ⣇⠽⠊⠁⠉⣻⣦⠄⠋⠳             ⠋⠈   ⢸   ⠈⠙
    ⠈       ⠣⡀⡇⡔⠁           ⠉⠋⠙⢇⢀⣛⣯⡥ ⢸     ⠋⠛⠯            ⠸⣿⣴⠄ ✿⡀ ⢸     ⢶⣾⡟
             ⠑⡏              ⠴⡽⢲⠋⢻⡀  ⢸                 ⢠⡜⠽⢅⣛⣉⢶⡤⠤⠚⠛⢻⠒⠒⠤⠤⡴⢎⣛⣡⠿⢏⣤
              ⡇                 ⣐⢶⣈⣶⠤⣸                ⠺⢪⠝⢽⣝⠠⢶✿⠃   ⢸    ⣸⣦⠦⢸⣽⠹⡍⠞⠂
              ⡇               ⠈⠉⠋⠟⠸⠃ ⢸                   ⠈ ⠸⠟⠉    ⢸    ⠈⠛⠿ ⠉
              ⡇                      ⢸                            ⢸
              ⡇                      ⢸                            ⢸
▔▔▔▔▔▔▔▔▔▔▔▔▔▔▔▔▔▔▔▔▔▔▔▔▔▔▔▔▔▔▔▔▔▔▔▔▔▔▔▔▔▔▔▔▔▔▔▔▔▔▔▔▔▔▔▔▔▔▔▔▔▔▔▔▔▔▔▔▔▔▔▔▔▔▔▔▔▔▔▔
plant    cells   words  as two-word cells  saving
oak      1,773   1,773              3,546   50.0%
fern     8,388   8,397             16,776   49.9%
pine     4,772   4,781              9,544   49.9%
garden  14,933  14,951             29,866   49.9%

Tags: 12,285 next, 2,636 end, 6 linked, 6 moved.
Heap: 14,951 of 16,777,216 32-bit words used.
```

In a terminal it's in color. Each ✿ is a graft, though the smallest are drawn as leaves. If a plant has fewer than four columns, a line on standard error says what to try. `--help` lists the options.

    out/garden reed yarrow --seasons 5 --seed 7           # other species
    out/garden --grafts 100                               # graft every stem, every season
    out/garden --grafts 100 --share                       # keep one copy of each twig for a plant
    out/garden --seasons 99 --words 10500000              # fill the heap with ten million cells
    out/garden oak --seasons 2 --grafts 100 --show lists  # the plant as nested lists
    out/garden oak --seasons 2 --grafts 100 --show words  # the heap, word by word
    out/garden --walk                                     # walk every cell, and check the counts
    out/garden --rules own.txt                            # species of your own, as below

These times are for the default garden with `--seasons 99`, on four cores of a busy machine, with the output thrown away. On a quiet one they can be half as long. The heap takes 4 bytes a word, which is nearly all of the memory.

| Run | Time | Memory |
|-|-|-|
| Ten million cells | 0.02 s | 47 MiB |
| 200 million words | 0.14 s | 777 MiB |
| with `--grafts 100` | 0.19 s | 783 MiB |
| with `--show lists` | 0.20 s | 783 MiB |
| with `--show words`, which prints 4.7 GB | 0.43 s | 793 MiB |
| The largest heap, 2^29 words | 0.35 s | 2.0 GiB |
| Ten million cells with `--walk` | 0.08 s | 46 MiB |
| The largest heap with `--walk --show lists` | 5 s | 2.0 GiB |

## Species of your own

`--rules FILE` reads species like this:

    # A climber.
    species vine 22.5
    A=F[+8B]9A
    B=F*
    graft [-6A]

SPECIES may mix the file's names with built-in ones. If none is named, the garden is the file's species, in order. Byte order marks at the very start of a line, white space around it, blank lines and lines that start with `#` are ignored. The others are:

- `species NAME ANGLE` begins a species, and the lines up to the next one are its own. NAME is letters a to z, and is neither built in nor repeated. ANGLE is 0 to 180 degrees, in digits, with any fraction after a point.
- `X=LIST` is a rule for the bud X. A LIST has the symbols below and matched brackets, with no spaces and no empty list. A bud with several rules picks one at random, each as likely. The seed is `A`. It and every bud that's used need a rule. Rules may be of any number and size.
- `graft ITEM` says what a graft splices in after this species' stems. ITEM is one symbol, which the new cell itself holds, or one LIST in brackets. With several such lines, each graft picks one at random. With none, it's the usual twigs, `[+++*]` and `[---*]`.

| Symbol | What it does |
|-|-|
| `F` | A stem: the pen goes forward one length. |
| `+` `-` | The pen turns left or right by the species' angle. |
| `1` to `9` | The length becomes that many tenths of what it is. |
| `*` | A blossom. |
| Any other capital | A bud, which a rule turns into a branch next season. |
| `[` `]` | A branch, after which the pen is put back as it was. |

Grafted buds open, and grafted stems can be grafted, from the next season on. Grafts never change which rules the plant's other buds pick.

If the file can't be read, has no species or is wrong anywhere, nothing is grown, one line on standard error says why, and the exit code is 2. It blames the first line that's wrong in itself or comes before any species, or else the first that uses a bud with no rule.

### Where CDR-coding loses

Against a two-word cell, a packed cell saves a word, a linked one saves none and a moved one costs one more. So the saving is gone once as many cells have moved as are packed. The usual twigs bring four packed cells with each graft, but a graft of one symbol needn't bring any:

```
$ cat pole.txt
species pole 0
A=FFFF
graft *
$ out/garden --rules pole.txt --seasons 2 --grafts 100 --show lists
pole: [F*F*F*F*]
plant   cells  words  as two-word cells  saving
pole        9     20                 18  -11.2%
garden      9     20                 18  -11.2%

Tags: 0 next, 2 end, 3 linked, 4 moved.
Heap: 20 of 16,777,216 32-bit words used.
```

### What they cost

These plants grow on one core, from a list of their buds, and of their stems if there are grafts (src/own.stet). Their time follows the buds that open and the grafts that are made. `A=FA` with `--grafts 0` reaches ten million cells, five million lists deep, in under a second in any view, and it grows as many in about a second with grafts of any rarity.

- Each stem is tried in each season, which takes up to 10 ns. With `--grafts` of 1 or more, that's about a hundred tries for a graft at worst.
- With `--grafts` under 1, that only goes on for the first 100 seasons. Ten million cells that are all stems by then can spend a few seconds on them.
- After those, the plant draws how many tries will miss before its next graft (src/countdown.stet). Each stem has the same chance as before, however small. The stems that are passed over take no time, and nor do the seasons in which nothing happens to the plant (src/calendar.stet).

Each plant is scaled to its bed, so shortening a whole plant doesn't change its picture, apart from rounding. That holds until its longest stem or stalk is 10^-300 of a full stem, as after 300 `1`s. A plant that's shorter still shrinks to a dot.

The picture reads every cell and draws every stem, so millions of different stems that each cross a 1,000-character picture can take 20 s or more. Memory follows the garden, but with the scratch space it can be up to about six times the heap's words.

## Sharing twigs

Every graft copies its twig, so with `--grafts 100` the default garden holds 633 copies of two twigs, and takes 19,541 words. With `--share` it holds six, and takes 17,033.

A plant's first graft of a twig copies it as usual. Its later grafts of that twig point at the copy, and take only the two to four words for the new cell and the stem's move. So one may fit where a copy wouldn't.

- A twig is either of the usual two, or the list on one `graft` line. Two lines are two twigs, even if they read alike, and a graft of one symbol has none. Each plant has its own copies.
- **A twig that can still grow isn't shared,** since its growth would show at all of its grafts. If it has a stem or a bud, each graft gets a copy as usual, even in the last season.
- The random picks are the same. A garden that fits without `--share` has the same lists and picture with it, and never takes more words. `--show words` shows a shared twig's words once.
- The report and `--walk` count each cell once. Two-word cells could be shared too, so that column is still twice the cells. The saving can therefore fall while the heap shrinks, as it does above from 45.9% to 45.2%: the cells that go are all packed ones.

The lists spell a twig out at each graft, and the picture traces it for each stem that has it. So with a large twig their time follows the plant as it reads, which may be far larger than its heap.

## The heap

A word has 32 bits: a two-bit tag, a bit that tells an address from an atom, and a 29-bit value.

| Tag | The list | Words for the cell |
|-|-|-|
| `next` | continues in the next word | 1 |
| `end` | ends here | 1 |
| `linked` | continues at the address in the next word | 2 |
| `moved` | is read from the linked pair that this word forwards to | 3 |

A packed cell has no room for a link, so a graft after it moves it to a linked pair and leaves a forwarder. Grafting `x` after `b` takes four more words:

    address  0       1           2      3         4          5         6
    before   next a  next b      end c
    after    next a  moved to 5  end c  linked x  link to 2  linked b  link to 3

A plant is a list of pen instructions, and an inner list is a branch. Each season, a rule such as the fern's `A=F[++++++4A]F[------4A]-8A` turns every bud into a new packed branch. src/species.stet has the rules and their symbols, and src/heap.stet has the heap.

## How it's fast

None of this changes a word of the heap, or a byte of the output. The limbs, the forecast, the spreads and the copied text are only for built-in species, and one species of your own turns off the forecast and the copied text for its whole garden.

- **Growing.** A small plant is tended a cell at a time. From 6,000 cells it's divided into limbs (src/limbs.stet). Each season's openings and grafts on a limb are listed as a batch, and all cores apply the batches to the heap (src/apply.stet). The random picks for grafts are drawn ahead (src/dice.stet). With `--share` and any chance of a graft, a plant is only divided once it has both twigs, so very rare grafts can make the largest heap take 2 s.
- **Memory.** From 16,384 words, the garden's final size is forecast from its rules and reserved in one go, so a large heap isn't copied as it grows. A heap that runs short doubles.
- **Drawing.** Each species has a known spread (src/spread.stet), so a branch is skipped if it can't change a dot.
- **Reporting.** Cells are counted as they're added. Only `--walk` visits them all.
- **Printing.** All cores fill pages of text (src/pages.stet). The lists are read from the heap where growth can change a shoot, and copied from its rule in between (src/listing.stet). With `--walk` they're read a cell at a time, so a damaged atom shows.

## What's proved

Growth is made of steps: opening a bud, or making a graft. The proofs cover what each step does to the heap. They don't cover which steps growth picks, so **it's only tested that a whole plant reads the same as a plain one given the same grafts.**

Apart from those under Panics, the rules are about calls that return. None rules out running out of the machine's memory. src/terms.stet has the terms that the claims use.

**The heap** (src/heap.stet, src/layout.stet)

- It never uses more words than its capacity, and each word in use belongs to just one cell. Every link and inner list leads to a cell, and every forwarder to its own cell's pair.
- A graft does just what a splice does to plain linked lists, and every earlier reference still reaches the same contents. It moves the cell that it follows if that was packed, and moves no other.
- A packed run reads as the items that it was made from, and a copy reads as its source, to any depth. Changing a cell's item changes nothing else, and adding lists leaves the old ones as they were.
- Packing, copying and grafting only fail if their words wouldn't fit, and then they change nothing.
- When it needs more memory for a step, it reserves at most twice the words that it will then hold, however large its capacity. Reserving more changes no list.

**Batches** (src/apply.stet), which make many steps at once for a large built-in plant

- Each opening puts a copy of its shoot, the list from its rule, in a bud. Each graft splices in a cell that holds a copy of its twig, or else a shared twig, which takes no more words. No other cell changes.
- Each step is made whole or not at all. If the heap fills, the batch stops at the first step that doesn't fit.

**The garden** (src/garden.stet, src/cutting.stet, src/grafter.stet, src/own.stet), whatever its species

- Once the seeds are sown, only openings and grafts change the lists. Outside batches too, each is made whole or not at all, and a graft is a plain splice.
- Outside batches, a graft of a shared twig holds the plant's first copy of it. It takes no words for the twig, and only fails if the splice itself doesn't fit.
- Growth leaves every cell holding what it held, except that a bud may become a branch. No cell moves twice. That holds if the heap fills, too.
- The plants are of the species that growth was asked for, in order. Each has a root of its own, which is a cell of the heap. Outside batches, growth never changes the heap through a reference that isn't to one of its cells.
- Sowing only reports a full heap if no word is free. Growth only reports one if the free words are too few for the largest step that some plant may take. For a built-in species the proof allows 28 words for that. For one of your own it allows the largest rule, or the largest graft and four words for its splice.
- The plants' counts of words add up to exactly the words in use.
- If the counts of each tag are right, the saving is never overstated, and is less than a tenth of a percent too low. It's 50.0% exactly when no cell is linked or moved, and is never more.

**Panics**

- The heap's own calls to pack one item or more, copy, change an item and graft never panic. Nor does reading one of its cells.
- Applying batches never panics if all the steps are valid. Otherwise it only panics to refuse a step, as below.

## What's checked as it runs

A check that fails stops the program with a panic.

- **Each step of a batch.** An opening has to be on a packed cell that holds its shoot's bud. A graft has to be on a packed stem that doesn't end its list, or on a cell's link. Its shoot or twig has to exist, and no two steps may be on the same word. That a plant's limbs list only such steps isn't proved. The checks add up to about 3% to a large garden's time.
- **The report's total,** against the words in use, before it's printed.
- **With `--walk`, each plant's counts of each tag,** against a walk of its cells from its root, before anything is printed. A list that's cut short or never ends fails this. With `--share` the walk finds the shared lists by meeting them again, and checks that none holds itself. It's proved that a walk which passes has cells, forwarders and links that add up to the words in use.
- **Indexes and arithmetic,** wherever the compiler can't show that they're safe. Beyond the calls above, freedom from panics is only tested.

Each rule's counts are checked to cover its words: a built-in one's by the build, and a file's before growth starts.

## What's only tested

- Which steps growth picks: that every bud opens each season, and which shoots and stems the random numbers choose. Gardens are compared with a version that rewrites text, at whichever word the heap fills, and the heap with plain linked cells.
- That no list leads back into itself, that no two plants share a word, and that one plant's growth leaves the others alone.
- That a rule's or a twig's text, built in or not, is packed as the lists that it spells.
- Reading a rules file: what's accepted, and which line is blamed. Species of any shape are compared with the version that rewrites text.
- That a species with a built-in one's angle and rules gives the same output, that grafts don't change other buds' picks, and that a plant is only left alone once it can't change.
- With `--share`: which twigs are shared, that growth never changes a shared copy, so that it still reads as its twig, and that a garden which fits reads and looks the same and takes no more words. Gardens of any species are compared with themselves unshared, and with the version that rewrites text. test/share.sh runs the largest heap, and five million grafts of one huge twig.
- That no depth or size overflows the stack or takes too long. test/own.sh runs five million levels in every view. slow/own_largest.sh, which is run by hand, fills the largest heap, with rare grafts and with none, and tries a rule that's too large for it.
- That each stem has its chance in every season, which is tested by counting grafts, for chances down to 10^-23. That passing over seasons changes no word, and that time follows the buds and the grafts. test/rare.sh grows ten million cells with rare grafts.
- That a run with more seasons is the shorter run continued, word for word.
- That growth stops at the first step that doesn't fit, and says that the heap filled.
- That growing in limbs leaves the same words as growing a cell at a time.
- The forecast of a garden's size, and so that a whole run reserves at most twice its garden's words for the heap.
- That every cell can be reached from a plant's root, and that the counts of cells and of each tag are those of a walk, so that `--walk` finds nothing wrong.
- That the picture, the lists and the words are those of plain versions that read every cell. That includes giving the heap only its own references to read.
- That a plant fills its bed, and looks the same however it's shortened.
- How the views and the report look, the options, the line about narrow beds, what happens when output is lost, and the speed. test/run.sh and test/walk.stet time growing over ten million cells and walking them all.
