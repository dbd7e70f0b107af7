# Notes

## Open questions about the spec
**Do the buds of late, rare grafts have to open in the order that they're read?** With `--grafts` under 1, the ticket lets grafts after season 100 come anywhere in a plant's season, but doesn't speak of the buds that they bring. Those are taken to go with their grafts, and open after the plant's other buds. It only shows in the words' addresses, and in which buds had opened when the heap filled.

## Rules that must always hold
These hold of a rules file's species as of the built-in ones, whatever the file says, and with or without `--share`.

1. Every plant reads the same as it would in plain linked lists given the same grafts.
2. A reference taken before a graft still reaches the same cell's contents afterwards.
3. A graft into a packed run moves exactly one cell, to a linked pair, and leaves a forwarder. No cell moves twice.
4. When the heap fills, growth stops with every plant intact: each bud has opened completely or is still a bud, and each graft was made completely or not at all. The season isn't undone, so some buds end a season behind the others. The heap never uses more words than it was given.
5. The report is honest: it counts every word in use, forwarders and links included, and each cell once, however many grafts lead to it. With no grafts, the saving is exactly half.
6. Growing and walking ten million cells takes seconds at most.
7. A batch's step that doesn't suit its cell, counts that don't match the heap, or a plant whose walk disagrees with its counts of each tag, are a bug. The program panics, and prints no report.
8. The memory and address space that a run needs follow the garden that it grows, however much larger `--words` is.
9. `--walk` visits every cell of every plant from its root, by the heap's tags alone, and counts a shared one once. Its cells, forwarders and links add up to the words in use. With it, `--show lists` prints only what it reads from the heap.
10. Without `--walk` the command needn't walk, and isn't slowed by it.
11. A species that's written with a built-in one's angle and rules, in their order, grows just as that one would in its bed. Only the name differs in any output, with the padding for it.
12. Grafts never change which rules a plant's other buds pick.
13. No rules file makes the program crash, unless its garden outgrows the machine's memory. Plants and rules may nest to any depth.
14. Time follows the buds that open and the grafts that are made, however rare those are. Stems that are passed over, and seasons in which nothing happens to a plant, only take time in the first 100 seasons or with `--grafts` of 1 or more.
15. A rules file that's wrong anywhere grows nothing. Standard output stays empty, one line on standard error says why, and the exit code is 2.
16. `--share` changes no random pick. A garden that fits its heap without it has the same lists and picture with it, and never takes more words.
17. No two plants share a word, and nor do two `graft` lines.
18. Without `--share`, no twig is shared, and the command isn't slowed by it. With it, a twig that has a stem or a bud is never shared, even in the last season.
19. A run with more seasons is the shorter run continued, however rare the grafts.
20. Each stem has the given chance of a graft in every season, independently, however small that chance is. The same options grow the same garden.

## Other rules that a user would notice
- A full heap isn't an error, and the exit code is 0. A bad option exits with 2.
- If output can't be written, as on a full disk, and even if it's only the help, printing stops there, and the command says why and exits with 1. A closed pipe ends it quietly, with 141.
- Growth stops at the first seed, bud or graft that doesn't fit, however large it is, and even if a smaller one would. Plants are tended from left to right, each in the order that it's read.
- With `--grafts` under 1, from season 101 on, a plant's grafts come after its buds in each season. The buds that come with those grafts, and all that grow from them, open after the plant's other buds, in the order of their grafts. Grafted buds share the grafts' random numbers, so their picks depend on the grafts.
- A seed that doesn't fit isn't sown, and is left out of the picture and the report.
- A plant's shape depends on its species, its place in the row and `--seed`. Until the heap fills, grafts only add their own cells to it, and what grows from those.
- The program grafts stems picked at random. A graft splices in one new cell, which holds a flowering twig or one of its species' `graft` items, after the stem. Opening a bud only changes what its cell holds, so it isn't a graft.
- A stem can first be grafted in the season after it grew or was grafted in, and again in each later one. A grafted bud opens in the next season. The usual twigs never grow.
- With `--share`, a plant's later grafts of a twig hold its first copy, and take only the words for the new cell and the stem's move. So they may fit where a copy wouldn't.
- The saving is rounded down to a tenth of a percent, so any graft brings it below 50.0%. It may be zero or negative.
- Sizes count the heap's words only, and not the few that hold the rules and each plant's root, or the scratch space for growing and printing.
- A large garden of built-in species uses every core, or as many as `STET_CORES` says. The output is the same on any number. With `--share` and any chance of a graft, a plant grows on one core until it has both twigs.
- A large garden of built-in species asks the system early for address space for the size that it's likely to reach, and a quarter more. Any other garden's heap doubles as it runs short. Only the words in use take memory.
- The walk comes before any output, so one that finds a bug prints no view either. Its line ends the report in every view, and has the same wording for 0 and 1.
- If the picture has fewer than four columns for each plant that was sown, one line on standard error follows the report. It gives the `--width` that would do, or with over 250 plants asks for 250 or fewer. The exit code stays 0. The other views never give it, and nor does a run whose output was lost.
- Each plant is scaled to fit its own bed, so heights in the picture can't be compared. It's taken to be at least as wide and as high as its longest line, which is a stem or a blossom's stalk. So a plant with only blossoms fills its bed too.
- The picture is at most 1,000 characters each way, even in a wider terminal. A heap has at most 2^29 words, since that's what an address can reach.
- In a rules file, any spaces or tabs may separate the words of a `species` or `graft` line. A comment needn't be UTF-8.
- Any number of byte order marks at the very start of a line are ignored. Anywhere else outside a comment, even after white space, one is refused.
- An angle's point needs a digit on each side, so `.5` and `5.` are refused. So is anything over 180, by however little.
- A bud needs a rule in the species that uses it, even if the line that uses it can never be reached. A rule for a bud that's never used is allowed.
- If the rules file is wrong and a SPECIES is unknown too, the file's problem is the one that's reported.
