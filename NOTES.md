# Notes

## Open questions about the spec
- **What does "intact" mean when the heap fills partway through a season?** We take it to mean that each bud has opened completely or is still a bud, and each graft was made completely or not at all. The season isn't undone, so the heap fills to within a few words, and some buds end a season behind the others.
- **Who grafts, and what?** The spec doesn't say. Here a gardener splices one new cell, which holds a flowering twig, in after stems picked at random. Opening a bud only changes what its cell holds, so it isn't a graft.
- **Should the command itself walk every cell?** For speed it doesn't. The report counts cells as they grow, and `--show lists` copies the text that growth can't change from the rules, so neither would show a damaged word. `--show words` reads them all, and so do the tests. A full walk would add under half a second for ten million cells.
- **What should be drawn when the beds are too narrow?** With a column and a half or less for each, as for 54 plants in 80 columns, every plant is a single dot however large it is, and nothing says so. The picture could use several rows of beds, or ask for a larger `--width`.

## Rules that must always hold
1. Every plant reads the same as it would in plain linked lists given the same grafts.
2. A reference taken before a graft still reaches the same cell's contents afterwards.
3. A graft into a packed run moves exactly one cell, to a linked pair, and leaves a forwarder. No cell moves twice.
4. When the heap fills, growth stops with every plant intact. The heap never uses more words than it was given.
5. The report is honest: it counts every word in use, forwarders and links included. With no grafts, the saving is exactly half.
6. Growing and walking ten million cells takes seconds at most.
7. A batch's step that doesn't suit its cell, or counts that don't match the heap, are a bug. The program panics, and prints no report.
8. The memory and address space that a run needs follow the garden that it grows, however much larger `--words` is.

## Other rules that a user would notice
- A full heap isn't an error, and the exit code is 0. A bad option exits with 2.
- If output can't be written, as on a full disk, printing stops there, and the command says why and exits with 1. A closed pipe ends it quietly, with 141.
- Growth stops at the first seed, bud or graft that doesn't fit, even if a smaller one would. Plants are tended from left to right.
- A seed that doesn't fit isn't sown, and is left out of the picture and the report.
- A plant's shape depends on its species, its place in the row and `--seed`. Until the heap fills, grafts only add twigs to it.
- A stem can first be grafted in the season after it grew, and again in each later one. Twigs never grow.
- The saving is rounded down to a tenth of a percent, so any graft brings it below 50.0%.
- Sizes count the heap's words only, and not the few that hold the rules and each plant's root, or the scratch space for growing and printing.
- A large garden uses every core, or as many as `STET_CORES` says. The output is the same on any number.
- A large garden asks the system early for address space for the size that it's likely to reach, and a quarter more. Only the words in use take memory.
- Each plant is scaled to fit its own bed, so heights in the picture can't be compared.
- The picture is at most 1,000 characters each way, even in a wider terminal. A heap has at most 2^29 words, since that's what an address can reach.
