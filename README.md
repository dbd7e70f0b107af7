# A Garden in Half the Cells

`garden` grows fractal plants in a CDR-coded list heap, draws them in the terminal, and reports what their lists cost against two-word cells. Build it with `stet release -o out/garden`.

```
$ out/garden
                                                  ⡰
                                             ⠠⡀⢀⢤⣊
                                         ⢀    ⡳⠁                  ⢀
                                         ⠈⣶ ⢠⠮⠮⢤⠤⠄                ⢸
                                     ⡀    ⠚⢦⡃                   ⠠⠔⢺⠒⠤
                                     ⢱⠂⢠  ⡰⣳⣃⣀⣔✿⣀⡀                ⢸
        ⠠⡀⡰ ⢠⡀⡀⢱⡠⠂ ⡀                 ⠉⠹⡏ ⢰⠉  ⠹⠆⠈              ⠠⢼⠖⠒⢺⠒⠒⡮⠤
    ⢀⡀⣀⢠ ⠈⢣⢐⠞⠛⣄⡸   ⡳⠉ ⡀         ⡄    ⠐⠓⠞⢢⢇⡄  ⡀                    ⢸
   ⠠⠤⠵⢄⣫⡀  ⡏   ⢣ ⢰⣸⡥⠤⠮⢄         ⢘⡇⣠  ⡀  ⣮⡽⠒⣀⣺⠥⣤⠶⢤⢄⡀          ⡀⢵⣄⣀⡠⢼⠤⣀⣀⣶⢁⡀
    ⠈⡱⡶⢏⢳⠦⣱⡇⢰⣔⠈⢽⣴⡹⡵ ⣀⡀           ⢘⢇⣀⣾⡂ ⡸⠒⠉⠉⢹⢯⠄⠘⠄⠈           ⠉⠋⢱⠏  ⢸  ⠨⢖⠉⠋⠁
    ⢄⣄⢜⠒⠿⡀⢀⠷⡁⠒⠓⡼⡀⡇⡧⠚⠛⡅⡸⠶        ⠈⠉⠋⠺⡃  ⡇ ⡀  ⢈⠃              ⢀⣀    ⢸    ⡀⣀
⠠⣰⡨⠾⣫⣻⡇  ⠙⡎ ⠈⢆⡸ ⠑⡏  ⢀⠏ ⢀⡼⠄ ⢄     ⠠⠴⡽⡾⠓⢴⣁✿⡆ ⣐⣞ ⢠⡼ ⢀⠄        ⣤⡨⠟⣥⣀⡠⠤⢼⠤⢄⣀⣠⡟⠏⣠⡄
 ⢊⣭⢵⡓⠢⢼⣄⡀ ⢱   ⡇  ⡇⢀⡠⠜⠒⠒⠣⢤⣔ ⠘⡎⢀⡄ ⡀     ⣼⣬⠷⢖⣀⣽⡔⠒⢿⡋⠹⢍⠙⠋⠉    ⠒⠗⢩⡋⢭⣜   ⢸   ⢸⣬⠍⣯⠹⠓
  ⢑⢟⣺⠋⠁ ⠈⠉⠚⢆  ⡇ ⡠⠓⠉      ⠁ ⠈⠉⢯⢀⣶⡃ ⣴⠅  ⣇⠽⠊⠁⠉⣻⣦⠄⠋⠳             ⠋⠈   ⢸   ⠈⠙
    ⠈       ⠣⡀⡇⡔⠁           ⠉⠋⠙⢇⢀⣛⣯⡥ ⢸     ⠋⠛⠯            ⠸⣿⣴⠄ ✿⡀ ⢸     ⢶⣾⡟
             ⠑⡏              ⠴⡽⢲⠋⢻⡀  ⢸                 ⢠⡜⠽⢅⣛⣉⢶⡤⠤⠚⠛⢻⠒⠒⠤⠤⡴⢎⣛⣡⠿⢏⣤
              ⡇                 ⣐⢶⣈⣶⠤⣸                ⠺⢪⠝⢽⣝⠠⢶✿⠃   ⢸    ⣸⣦⠦⢸⣽⠹⡍⠞⠂
              ⡇               ⠈⠉⠋⠟⠸⠃ ⢸                   ⠈ ⠸⠟⠉    ⢸    ⠈⠛⠿ ⠉
              ⡇                      ⢸                            ⢸
              ⡇                      ⢸                            ⢸
▔▔▔▔▔▔▔▔▔▔▔▔▔▔▔▔▔▔▔▔▔▔▔▔▔▔▔▔▔▔▔▔▔▔▔▔▔▔▔▔▔▔▔▔▔▔▔▔▔▔▔▔▔▔▔▔▔▔▔▔▔▔▔▔▔▔▔▔▔▔▔▔▔▔▔▔▔▔▔▔
plant    cells   words  as two-word cells  saving
oak      1,773   1,773              3,546   50.0%
fern     8,388   8,397             16,776   49.9%
pine     4,772   4,781              9,544   49.9%
garden  14,933  14,951             29,866   49.9%

Tags: 12,285 next, 2,636 end, 6 linked, 6 moved.
Heap: 14,951 of 16,777,216 32-bit words used.
```

In a terminal it's in color. Each ✿ is a graft, though the smallest are drawn as leaves. `--help` lists the options.

    out/garden reed yarrow --seasons 5 --seed 7           # other species
    out/garden --grafts 100                               # graft every stem, every season
    out/garden --seasons 99 --words 10500000              # fill the heap with ten million cells
    out/garden oak --seasons 2 --grafts 100 --show lists  # the plant as nested lists
    out/garden oak --seasons 2 --grafts 100 --show words  # the heap, word by word

These times are for the default garden with `--seasons 99`, on four cores of a busy machine, with the output thrown away. On a quiet one they can be half as long. The heap takes 4 bytes a word, which is nearly all of the memory.

| Run | Time | Memory |
|-|-|-|
| Ten million cells | 0.02 s | 47 MiB |
| 200 million words | 0.14 s | 777 MiB |
| with `--grafts 100` | 0.19 s | 783 MiB |
| with `--show lists` | 0.20 s | 783 MiB |
| with `--show words`, which prints 4.7 GB | 0.43 s | 793 MiB |
| The largest heap, 2^29 words | 0.35 s | 2.0 GiB |

## The heap

A word has 32 bits: a two-bit tag, a bit that tells an address from an atom, and a 29-bit value.

| Tag | The list | Words for the cell |
|-|-|-|
| `next` | continues in the next word | 1 |
| `end` | ends here | 1 |
| `linked` | continues at the address in the next word | 2 |
| `moved` | is read from the linked pair that this word forwards to | 3 |

A packed cell has no room for a link, so a graft after it moves it to a linked pair and leaves a forwarder. Grafting `x` after `b` takes four more words:

    address  0       1           2      3         4          5         6
    before   next a  next b      end c
    after    next a  moved to 5  end c  linked x  link to 2  linked b  link to 3

A plant is a list of pen instructions, and an inner list is a branch. Each season, a rule such as the fern's `A=F[++++++4A]F[------4A]-8A` turns every bud into a new packed branch. src/species.stet has the rules and their symbols, and src/heap.stet has the heap.

## How it's fast

None of this changes a word of the heap, or a byte of the output.

- **Growing.** A small plant is tended a cell at a time. From 6,000 cells it's divided into limbs (src/limbs.stet). Each season's openings and grafts on a limb are listed as a batch, and all cores apply the batches to the heap (src/batch.stet). The random picks for grafts are drawn ahead (src/dice.stet).
- **Drawing.** Each species has a known spread (src/spread.stet), so a branch is skipped if it can't change a dot.
- **Reporting.** Cells are counted as they're added.
- **Printing.** All cores fill pages of text (src/pages.stet). The lists are read from the heap where growth can change a shoot, and copied from its rule in between (src/listing.stet).

## What's proved

These are about one of the heap's calls that pack a run, copy a list in, change an item or make a graft, which is how plants under 6,000 cells grow. They hold if the call returns, the heap is well formed and the references are its own. A new heap is well formed, and each such call keeps it so. That a batch keeps it well formed is only tested.

- A graft does just what a splice does to plain linked lists, and a packed run reads as the items that it was made from. Changing a cell's item changes nothing else, and adding lists leaves the old ones as they were.
- After a graft, every earlier reference reaches the same contents.
- A graft moves the cell that it follows if that was packed, and moves no other.
- A call is refused only if its words wouldn't fit, and then it changes nothing.

The heap never uses more words than its capacity, even after a batch. Given the counts of each tag, the saving is 50.0% exactly when no cell is linked or moved, and is never more.

## What's only tested

- That batches leave the same words as those calls would, one at a time. Nearly all of a large garden is grown by batches.
- That whole plants read the same as plain ones given the same grafts, and are intact at whichever word the heap fills. Gardens are compared with a version that rewrites text, and the heap with plain linked cells.
- That the report's counts are those of a walk, and cover every word in use.
- That the picture, the lists and the words are those of plain versions that read every cell.
- How those look, the options and the speed.

Indexes and arithmetic are checked at run time wherever the compiler can't show that they're safe.
