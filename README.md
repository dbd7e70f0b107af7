# A Garden in Half the Cells

`garden` is a command for people who study compact heaps. It grows fractal plants as nested lists, draws them in the terminal, and reports how much memory the lists take.

An ordinary linked list takes two words for each cell, one for its item and one for a link to the next cell. This program lays a list's cells side by side and leaves out the links, which is called *CDR-coding*. That saves half of the words, until something has to be inserted into a list.

## Running it

Build it with `stet release -o out/garden`, and then run it.

```
$ out/garden
                                                  ⡰
                                             ⠠⡀⢀⢤⣊
                                         ⢀    ⡳⠁                  ⢀
                                         ⠈⣶ ⢠⠮⠮⢤⠤⠄                ⢸
                                     ⡀    ⠚⢦⡃                   ⠠⠔⢺⠒⠤
                                     ⢱⠂⢠  ⡰⣳⣃⣀⣔✿⣀⡀                ⢸
        ⠠⡀⡰ ⢠⡀⡀⢱⡠⠂ ⡀                 ⠉⠹⡏ ⢰⠉  ⠹⠆⠈              ⠠⢼⠖⠒⢺⠒⠒⡮⠤
    ⢀⡀⣀⢠ ⠈⢣⢐⠞⠛⣄⡸   ⡳⠉ ⡀         ⡄    ⠐⠓⠞⢢⢇⡄  ⡀                    ⢸
   ⠠⠤⠵⢄⣫⡀  ⡏   ⢣ ⢰⣸⡥⠤⠮⢄         ⢘⡇⣠  ⡀  ⣮⡽⠒⣀⣺⠥⣤⠶⢤⢄⡀          ⡀⢵⣄⣀⡠⢼⠤⣀⣀⣶⢁⡀
    ⠈⡱⡶⢏⢳⠦⣱⡇⢰⣔⠈⢽⣴⡹⡵ ⣀⡀           ⢘⢇⣀⣾⡂ ⡸⠒⠉⠉⢹⢯⠄⠘⠄⠈           ⠉⠋⢱⠏  ⢸  ⠨⢖⠉⠋⠁
    ⢄⣄⢜⠒⠿⡀⢀⠷⡁⠒⠓⡼⡀⡇⡧⠚⠛⡅⡸⠶        ⠈⠉⠋⠺⡃  ⡇ ⡀  ⢈⠃              ⢀⣀    ⢸    ⡀⣀
⠠⣰⡨⠾⣫⣻⡇  ⠙⡎ ⠈⢆⡸ ⠑⡏  ⢀⠏ ⢀⡼⠄ ⢄     ⠠⠴⡽⡾⠓⢴⣁✿⡆ ⣐⣞ ⢠⡼ ⢀⠄        ⣤⡨⠟⣥⣀⡠⠤⢼⠤⢄⣀⣠⡟⠏⣠⡄
 ⢊⣭⢵⡓⠢⢼⣄⡀ ⢱   ⡇  ⡇⢀⡠⠜⠒⠒⠣⢤⣔ ⠘⡎⢀⡄ ⡀     ⣼⣬⠷⢖⣀⣽⡔⠒⢿⡋⠹⢍⠙⠋⠉    ⠒⠗⢩⡋⢭⣜   ⢸   ⢸⣬⠍⣯⠹⠓
  ⢑⢟⣺⠋⠁ ⠈⠉⠚⢆  ⡇ ⡠⠓⠉      ⠁ ⠈⠉⢯⢀⣶⡃ ⣴⠅  ⣇⠽⠊⠁⠉⣻⣦⠄⠋⠳             ⠋⠈   ⢸   ⠈⠙
    ⠈       ⠣⡀⡇⡔⠁           ⠉⠋⠙⢇⢀⣛⣯⡥ ⢸     ⠋⠛⠯            ⠸⣿⣴⠄ ✿⡀ ⢸     ⢶⣾⡟
             ⠑⡏              ⠴⡽⢲⠋⢻⡀  ⢸                 ⢠⡜⠽⢅⣛⣉⢶⡤⠤⠚⠛⢻⠒⠒⠤⠤⡴⢎⣛⣡⠿⢏⣤
              ⡇                 ⣐⢶⣈⣶⠤⣸                ⠺⢪⠝⢽⣝⠠⢶✿⠃   ⢸    ⣸⣦⠦⢸⣽⠹⡍⠞⠂
              ⡇               ⠈⠉⠋⠟⠸⠃ ⢸                   ⠈ ⠸⠟⠉    ⢸    ⠈⠛⠿ ⠉
              ⡇                      ⢸                            ⢸
              ⡇                      ⢸                            ⢸
▔▔▔▔▔▔▔▔▔▔▔▔▔▔▔▔▔▔▔▔▔▔▔▔▔▔▔▔▔▔▔▔▔▔▔▔▔▔▔▔▔▔▔▔▔▔▔▔▔▔▔▔▔▔▔▔▔▔▔▔▔▔▔▔▔▔▔▔▔▔▔▔▔▔▔▔▔▔▔▔
plant    cells   words  as two-word cells  saving
oak      1,773   1,773              3,546   50.0%
fern     8,388   8,397             16,776   49.9%
pine     4,772   4,781              9,544   49.9%
garden  14,933  14,951             29,866   49.9%

Tags: 12,285 next, 2,636 end, 6 linked, 6 moved.
Heap: 14,951 of 16,777,216 32-bit words used.
```

Each plant starts as one *bud*. In each *season*, a rule turns every bud into a branch, which is a new list of stems and further buds. Each stem also has a small chance of a *graft*, which inserts one new cell after it. That cell usually holds a short flowering list, called a *twig*.

The report compares the words that each plant takes with what two-word cells would take. The saving is exactly half with no grafts, and falls as they become common. If the heap fills, growth stops with every plant intact, and the report says so.

The picture is in color in a terminal. Each ✿ is a blossom, though the smallest are drawn as leaves. The built-in species only get blossoms from grafts. Each plant is scaled to its own strip of ground, or *bed*, so heights can't be compared. If a bed has fewer than four columns, a line on standard error says what to try.

Here are some other things to run, and `--help` lists all of the options.

    out/garden reed yarrow --seasons 5 --seed 7           # grow other species
    out/garden --grafts 100                               # graft every stem in every season
    out/garden --seasons 99 --words 10500000              # fill a heap with ten million cells
    out/garden oak --seasons 2 --grafts 100 --show lists  # print the plant as nested lists
    out/garden oak --seasons 2 --grafts 100 --show words  # print the heap, word by word
    out/garden --walk                                     # read every cell, and check the counts

## How the heap works

A word has 32 bits. Two are a tag, one tells an address from a symbol, and 29 are the value, so a heap has at most 2^29 words. The tag says where the rest of the list is.

| Tag | The list | Words for the cell |
|-|-|-|
| `next` | continues in the next word | 1 |
| `end` | ends here | 1 |
| `linked` | continues at the address in the next word | 2 |
| `moved` | is read from the linked pair that this word forwards to | 3 |

A cell that's tagged `next` or `end` is *packed*, and has no room for a link. So a graft after it moves it to a linked pair, and leaves a *forwarder* in its place. Grafting `x` after `b` takes four more words:

    address  0       1           2      3         4          5         6
    before   next a  next b      end c
    after    next a  moved to 5  end c  linked x  link to 2  linked b  link to 3

## Species of your own

`--rules FILE` reads species from a file. This example writes one and grows it.

```
cat > own.txt <<'END'
# A climber.
species vine 22.5
A=F[+8B]9A
B=F*
graft [-6A]
END
out/garden --rules own.txt
```

You may name the file's species and built-in ones together. If you name none, the garden has the file's species in order. Blank lines and lines that start with `#` are ignored, as are white space around a line and byte order marks at its very start. There are three other kinds of line.

- `species NAME ANGLE` begins a species. NAME has only the letters a to z, and is neither built in nor repeated. ANGLE is 0 to 180 degrees, in digits, with any fraction after a point.
- `X=LIST` is a rule for the bud X. A LIST has the symbols below and matched brackets, with no spaces and no empty list. A bud with several rules picks one at random, each as likely. A plant starts as the bud `A`, which needs a rule, as does every bud that's used. Rules may be of any number and size.
- `graft ITEM` says what this species' grafts insert. ITEM is one symbol, or one LIST in brackets, which is a twig. With several such lines, each graft picks one at random. With none, the species gets the usual twigs, `[+++*]` and `[---*]`. Grafted buds open, and grafted stems can be grafted, from the next season on.

The symbols steer a pen, which draws the plant.

| Symbol | What it does |
|-|-|
| `F` | A stem: the pen goes forward one length. |
| `+` `-` | The pen turns left or right by the species' angle. |
| `1` to `9` | The length becomes that many tenths of what it is. |
| `*` | A blossom. |
| Any other capital | A bud, which a rule turns into a branch next season. |
| `[` `]` | A branch, after which the pen is put back as it was. |

If the file can't be read, has no species or is wrong anywhere, nothing is grown, one line on standard error says why, and the exit code is 2. That line blames the first line that's wrong in itself or comes before any species, or else the first that uses a bud with no rule.

CDR-coding can lose. A packed cell saves a word and a moved one costs one more, so the saving is gone once as many cells have moved as are packed. Grafts of one symbol can go past that point:

```
$ printf 'species pole 0\nA=FFFF\ngraft *\n' > pole.txt
$ out/garden --rules pole.txt --seasons 2 --grafts 100 --show lists
pole: [F*F*F*F*]
plant   cells  words  as two-word cells  saving
pole        9     20                 18  -11.2%
garden      9     20                 18  -11.2%

Tags: 0 next, 2 end, 3 linked, 4 moved.
Heap: 20 of 16,777,216 32-bit words used.
```

## Sharing twigs

Every graft usually copies its twig. With `--share`, a plant's later grafts of a twig point at its first copy. They take only two to four words each, so one may fit where a copy wouldn't.

    out/garden --grafts 100          # takes 19,541 words, with 633 copies of two twigs
    out/garden --grafts 100 --share  # takes 17,033 words, with six copies

A twig that has a stem or a bud is never shared, since its growth would show at all of its grafts. Each plant has its own copies, and two `graft` lines are two twigs even if they read alike.

A garden that fits without `--share` has the same lists and picture with it. The report, `--walk` and `--show words` count a shared cell once, and the report assumes that two-word cells would be shared too. So the saving can fall while the heap shrinks, as it does here from 45.9% to 45.2%.

## Speed and limits

A large garden of built-in species uses every core. These times are for the default garden with `--seasons 99`, on four cores of a busy machine, with the output thrown away. On a quiet one they can be half as long. The heap takes 4 bytes a word, which is nearly all of the memory.

| Run | Time | Memory |
|-|-|-|
| Ten million cells | 0.02 s | 47 MiB |
| 200 million words | 0.14 s | 777 MiB |
| with `--grafts 100` | 0.19 s | 783 MiB |
| with `--show lists` | 0.20 s | 783 MiB |
| with `--show words`, which prints 4.7 GB | 0.43 s | 793 MiB |
| The largest heap, 2^29 words | 0.35 s | 2.0 GiB |
| Ten million cells with `--walk` | 0.08 s | 46 MiB |
| The largest heap with `--walk --show lists` | 5 s | 2.0 GiB |

Species of your own grow on one core, and their time follows the buds that open and the grafts that are made. `A=FA` reaches ten million cells, five million lists deep, in under a second in any view with `--grafts 0`, and in about a second with grafts of any rarity. One such species also makes its whole garden's lists slower to print, and its heap then doubles as it runs short.

These are the limits that you may meet.

- With `--grafts` of 1 or more, each stem of your own species is tried in each season, which makes about a hundred tries for a graft at worst. A try takes up to 10 ns among many stems, but about 20 ns for a lone one. So `A=F` with `graft *` needs 11 s to fill 10,500,000 words at the default `--grafts`.
- With `--grafts` under 1, stems are only tried like that for the first 100 seasons, which can take a few seconds for ten million stems. After that, each stem has the same chance, but the stems and seasons that are passed over take no time.
- With `--share`, a built-in plant grows on one core until it has both twigs, unless `--grafts` is 0. So very rare grafts can make the largest heap take 2 s.
- The lists spell out a shared twig at each graft, and the picture traces it for each stem that has it. With a large twig, their time follows the plant as it reads, which may be far larger than its heap.
- The picture of your own species reads every cell. Millions of different stems that each cross a 1,000-character picture can take 20 s or more, and memory can reach about six times the heap's words.
- Shortening a whole plant doesn't change its picture, apart from rounding, until its longest stem or stalk is 10^-300 of a full stem, as after 300 `1`s. A plant that's shorter still shrinks to a dot.

## What's proved

Growth is made of *steps*, each of which opens a bud or makes a graft. The proofs cover what each step does to the heap, but not which steps growth picks. So **it's only tested that a whole plant reads the same as a plain one given the same grafts.** Apart from the last, these rules are about calls that return, and none rules out running out of the machine's memory.

- The heap never uses more words than its capacity. Each word in use belongs to just one cell, and every link, inner list and forwarder leads where it should.
- A packed list reads as the items that it was made from, and a copy reads as its source.
- A graft does just what a splice does to plain linked lists, and every earlier reference still reaches the same contents. It moves the cell that it follows if that was packed, and moves no other.
- Once the seeds are sown, only steps change the lists, and each is made whole or not at all, even if the heap fills. Every cell still holds what it held, except that a bud may become a branch, and no cell moves twice.
- A graft of a shared twig takes no words for the twig.
- The plants are of the species that growth was asked for, in order, and their counts of words add up to exactly the words in use.
- Growth only stops early if the free words are too few for a seed, or for the largest step that some plant may take. The proof allows 28 words for a built-in species' step. For one of your own it allows the largest rule, or the largest graft and four more words.
- If the counts of each tag are right, the saving is never overstated, and is less than a tenth of a percent too low. It's 50.0% exactly when no cell is linked or moved.
- The heap's own calls to pack a list, copy one, change an item, graft and read one of its cells never panic.

A few more rules are checked as the program runs, and it panics if one fails. A large built-in plant makes its steps in *batches*, and each of those steps is checked to suit its cell, which adds up to about 3% to the time. The report's total is checked against the words in use. With `--walk`, each plant's counts are checked against a walk of its cells before anything is printed.

## What's only tested

- The steps that growth picks are compared with a version that rewrites text, for species of any shape and at whichever word the heap fills. That covers packing each rule, opening every bud in each season, and stopping at the first step that doesn't fit.
- Each stem's chance of a graft is tested by counting, down to 10^-23. Tests also show that grafts don't change other buds' picks, that a longer run continues a shorter one, and that neither batches nor passing over seasons change a word.
- It's only tested that no list leads back into itself, that plants share no word, that every cell can be reached, and that the counts of each tag are right.
- With `--share`, it's only tested which twigs are shared, that a shared copy never changes, and that a garden which fits looks the same in no more words.
- The picture, the lists and the words are compared with plain versions that read every cell.
- The options, the reading of rules files, the look of the output, lost output, a whole run's memory and freedom from any other panic are only tested too.
- The scripts in test/ check speed, depth and the largest heap. slow/own_largest.sh does so for the largest species of your own, and is run by hand.

## Finding your way in the code

`stet prove --list-claims` lists all that is proved, and `stet test --thorough --scripts` runs the tests. Those of the whole command are in src/command/, and the others are beside their modules. NOTES.md has the rules that any change has to keep.

| To see | Start in src/ at |
|-|-|
| The heap, and the terms of its claims | heap.stet, terms.stet |
| The symbols and the species | symbols.stet, built_in_species.stet, rules_file.stet |
| The seasons | growth.stet, calendar.stet, forecast.stet |
| How a built-in plant grows, and its batches | built_in_gardener.stet, limbs.stet, apply.stet |
| How a species of your own grows | own_gardener.stet, agenda.stet, countdown.stet |
| The picture | picture.stet, measuring.stet, tracing.stet |
| The lists, the words and the report | listing.stet, dump.stet, report.stet |
