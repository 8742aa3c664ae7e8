# Notes

## Open questions about the spec
- **Which Munsell chart?** The spec doesn't name one. The ranges here span the soil and the rock color charts: hue steps 2.5, 5, 7.5 and 10, values 1 to 9.5 in halves, and chromas 1 to 8, with the neutral grays (N). A color in those ranges is accepted even if no chart prints a chip for it.
- **Which Wentworth classes?** Silt is divided into four, as sand is into five, and plain "silt" is accepted for any of the four, since Wentworth's own scale doesn't divide it. Pebbles aren't divided.
- **Must the first interval start at 0?** Here it needn't, since logging often starts below the casing.
- **What of lost core, or a rock with no grains?** The spec gives every line a color and a size and allows no gap, so nothing is exempt.
- **Should emptying the file empty the hole?** Here it does, with no question and no backup, since an empty log has no errors. In git, emptying the file is how you cancel. The program could ask first.
- **Should an edit be resumed after the terminal closes?** If the program is killed while the editor is open, what was saved in that round stays only in the temporary folder, which a restart may clear, and the next run doesn't mention it. The editor's copy could be kept beside the hole and offered again.
- **Should colleagues share a draft?** Here it's private, so one person's draft stops everyone else from opening that hole. It could take the hole's permissions.

## Rules that must always hold
1. The hole's file is never saved while any line has an error.
2. A grain size exactly on a phi boundary is in the coarser class, and one that's below it by any amount is in the finer.
3. Taking the markers out of a marked draft gives back exactly what I wrote.
4. A color is accepted only if its hue step, value and chroma are in the chart's ranges.
5. A rock name is accepted only if it's on the project's list.
6. The intervals that I save have no gaps and no overlaps.
7. What I saved in the editor isn't lost when I quit or a save fails, and it doesn't overwrite what someone else saved meanwhile.

## Other rules that a user would notice
- Rock names and grain classes are compared without regard to case or spacing. A color's letters have to be capitals.
- Numbers are digits with an optional point. There's no sign, exponent, unit or decimal comma.
- The list of rocks may have blank lines and # comments. It's read again after each edit, so it can't be a pipe, and the program stops if it's missing or empty.
- A hole's own file opens without markers, and a resumed draft opens with them. A draft is kept without them.
- Only the markers that this round put in are taken out. One that was edited, or a line of your own that starts with `!! `, stays and is an error.
- A new hole starts as a heading, and its file is only made if that's changed. A log with no intervals has no errors, so it's saved.
- A new hole's permissions follow the umask. A draft is private to whoever began it.
- Enter reopens the draft. Ctrl-C, Ctrl-D or the end of the input quits. With no terminal, answers are read as lines from standard input.
- A draft's first line says which version of the hole it was begun from, and isn't shown in the editor. If the hole has changed since, or that line is missing, the program stops until the draft is deleted or given the first line that the message shows.
- If the draft is a symbolic link, or the hole is a link to it, the program stops.
- If the draft can't be written, or another run has changed it, the text is printed on standard output and nothing is saved.
- If the editor exits with an error, the hole and the draft stay as they were. Anything that it saved is left, with its markers, in a temporary file that the message names.
- A file that isn't UTF-8 isn't opened. A line with U+FFFD (which replaces other bytes that the editor saves) or a lone carriage return is an error, even in a comment. The one exception is a carriage return that ends the file.
