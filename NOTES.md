# Notes

## Open questions about the spec
None.

## Rules that must always hold
1. Every plant reads the same as it would in plain linked lists given the same grafts.
2. A reference taken before a graft still reaches the same cell's contents afterwards.
3. A graft into a packed run moves exactly one cell, to a linked pair, and leaves a forwarder. No cell moves twice.
4. When the heap fills, growth stops with every plant intact: each bud has opened completely or is still a bud, and each graft was made completely or not at all. The season isn't undone, so some buds end a season behind the others. The heap never uses more words than it was given.
5. The report is honest: it counts every word in use, forwarders and links included. With no grafts, the saving is exactly half.
6. Growing and walking ten million cells takes seconds at most.
7. A batch's step that doesn't suit its cell, counts that don't match the heap, or a plant whose walk disagrees with its counts of each tag, are a bug. The program panics, and prints no report.
8. The memory and address space that a run needs follow the garden that it grows, however much larger `--words` is.
9. `--walk` visits every cell of every plant from its root, by the heap's tags alone. Its cells, forwarders and links add up to the words in use. With it, `--show lists` prints only what it reads from the heap.
10. Without `--walk` the command needn't walk, and isn't slowed by it.

## Other rules that a user would notice
- A full heap isn't an error, and the exit code is 0. A bad option exits with 2.
- If output can't be written, as on a full disk, printing stops there, and the command says why and exits with 1. A closed pipe ends it quietly, with 141.
- Growth stops at the first seed, bud or graft that doesn't fit, even if a smaller one would. Plants are tended from left to right.
- A seed that doesn't fit isn't sown, and is left out of the picture and the report.
- A plant's shape depends on its species, its place in the row and `--seed`. Until the heap fills, grafts only add twigs to it.
- The program grafts stems picked at random. A graft splices in one new cell, which holds a flowering twig, after the stem. Opening a bud only changes what its cell holds, so it isn't a graft.
- A stem can first be grafted in the season after it grew, and again in each later one. Twigs never grow.
- The saving is rounded down to a tenth of a percent, so any graft brings it below 50.0%.
- Sizes count the heap's words only, and not the few that hold the rules and each plant's root, or the scratch space for growing and printing.
- A large garden uses every core, or as many as `STET_CORES` says. The output is the same on any number.
- A large garden asks the system early for address space for the size that it's likely to reach, and a quarter more. Only the words in use take memory.
- The walk comes before any output, so one that finds a bug prints no view either. Its line ends the report in every view, and has the same wording for 0 and 1.
- If the picture has fewer than four columns for each plant that was sown, one line on standard error follows the report. It gives the `--width` that would do, or with over 250 plants asks for 250 or fewer. The exit code stays 0. The other views never give it, and nor does a run whose output was lost.
- Each plant is scaled to fit its own bed, so heights in the picture can't be compared.
- The picture is at most 1,000 characters each way, even in a wider terminal. A heap has at most 2^29 words, since that's what an address can reach.
