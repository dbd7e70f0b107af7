# Notes

## Rules that must always hold
These hold of a rules file's species as of the built-in ones, whatever the file says, and with or without `--share`.

1. Every plant reads the same as it would in plain linked lists given the same grafts.
2. A reference taken before a graft still reaches the same cell's contents afterwards.
3. A graft into a packed run moves exactly one cell, to a linked pair, and leaves a forwarder. No cell moves twice.
4. When the heap fills, growth stops with every plant intact: each bud has opened completely or is still a bud, and each graft was made completely or not at all. The heap never uses more words than it was given.
5. The report is honest: it counts every word in use, forwarders and links included, and each cell once, however many grafts lead to it. With no grafts, the saving is exactly half.
6. `--walk` visits every cell of every plant from its root, by the heap's tags alone, and counts a shared one once. Its cells, forwarders and links add up to the words in use. With it, `--show lists` prints only what it reads from the heap.
7. A batch's step that doesn't suit its cell, counts that don't match the heap, or a plant whose walk disagrees with its counts of each tag, are a bug. The program panics, and prints no report.
8. Time follows the buds that open and the grafts that are made, however rare those are, so growing and walking ten million cells takes seconds. Stems that are passed over, and seasons in which nothing happens to a plant, only take time in the first 100 seasons or with `--grafts` of 1 or more.
9. The memory and address space that a run needs follow the garden that it grows, however much larger `--words` is.
10. The same options grow the same garden, on any number of cores. A run with more seasons is the shorter run continued, however rare the grafts.
11. Each stem has the given chance of a graft in every season, independently, however small that chance is. Grafts never change which rules a plant's other buds pick.
12. `--share` changes no random pick, so a garden that fits its heap without it has the same lists and picture with it, and never takes more words. A twig is only shared with that option, and never if it has a stem or a bud, even in the last season. No two plants share a word, and nor do two `graft` lines.
13. A species that's written with a built-in one's angle and rules, in their order, grows just as that one would in its bed. Only the name differs in any output, with the padding for it.
14. No rules file makes the program crash, unless its garden outgrows the machine's memory, and plants and rules may nest to any depth. A file that's wrong anywhere grows nothing: standard output stays empty, one line on standard error says why, and the exit code is 2.

## Other rules that a user would notice

### Growth
- Plants are tended from left to right, each in the order that it's read. Growth stops at the first seed, bud or graft that doesn't fit, however large it is, and even if a smaller one would. The season isn't undone, so some buds end a season behind the others.
- With `--grafts` under 1, from season 101 on, a plant's grafts come after its buds in each season. The buds that come with those grafts, and all that grow from them, open after the plant's other buds, in the order of their grafts.
- A seed that doesn't fit isn't sown, and is left out of the picture and the report.
- A plant's shape depends on its species, its place in the row and `--seed`. Until the heap fills, grafts only add their own cells to it, and what grows from those. Grafted buds share the grafts' random numbers, so their picks depend on the grafts.
- A stem can first be grafted in the season after it grew, and again in each later one.
- A large garden of built-in species uses as many cores as `STET_CORES` says, if that's set. It asks the system early for address space for the size that it's likely to reach, and a quarter more. Only the words in use take memory.

### Output
- A full heap isn't an error, and the exit code is 0. A bad option exits with 2.
- If output can't be written, as on a full disk, and even if it's only the help, printing stops there, and the command says why and exits with 1. A closed pipe ends it quietly, with 141.
- The saving is rounded down to a tenth of a percent, so any graft brings it below 50.0%.
- Sizes count the heap's words only, and not the few that hold the rules and each plant's root, or the scratch space for growing and printing.
- The walk's line ends the report in every view, and has the same wording for 0 and 1.
- The line about narrow beds follows the report, and only counts the plants that were sown. It gives the `--width` that would do, or with over 250 plants asks for 250 or fewer. The exit code stays 0. Only the picture gives it, and not in a run whose output was lost.
- To fit its bed, a plant is taken to be at least as wide and as high as its longest line, which is a stem or a blossom's stalk. So a plant with only blossoms fills its bed too.
- The picture is at most 1,000 characters each way, even in a wider terminal.

### Rules files
- Any spaces or tabs may separate the words of a `species` or `graft` line. A comment needn't be UTF-8.
- A byte order mark that isn't at the very start of a line or in a comment is refused, even after white space.
- An angle's point needs a digit on each side, so `.5` and `5.` are refused. So is anything over 180, by however little.
- A bud needs a rule in the species that uses it, even if the line that uses it can never be reached. A rule for a bud that's never used is allowed.
- If the rules file is wrong and a SPECIES is unknown too, the file's problem is the one that's reported.
