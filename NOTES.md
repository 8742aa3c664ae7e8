# Notes

## Open questions about the spec
- Should a canceled edit exit with 2 if the hole has changed meanwhile? It exits with 1, like any other, but by rule 17 it says that the hole has changed, and not "nothing was changed".
- Should the text be printed if the draft has gone while the question waited, you reopen it, and the editor then fails without saving? It isn't. The unchanged copy is deleted as README.md says, so that text is then nowhere, though nothing calls it kept.

## Rules that must always hold
1. The hole's file is never saved while any line has an error.
2. A grain size exactly on a phi boundary is in the coarser class, and one that's smaller by any amount is in the finer, in either unit.
3. Taking the markers out of a marked draft gives back exactly what I wrote.
4. A color is accepted only if its hue step, value and chroma are in the chart's ranges.
5. A rock name is accepted only if it's on the project's list. Lost core isn't a rock, and needn't be.
6. The intervals that I save have no gaps and no overlaps.
7. What I saved in the editor isn't lost when I quit or a save fails, and it doesn't overwrite what someone else saved meanwhile.
8. A blank edit never replaces a hole or a draft that has text.
9. What I saved in the editor can be found beside the hole after the program is killed.
10. No line of mine is ever taken out as a marker.
11. A range passes only under the finest and coarsest classes of the sizes in it, compared exactly.
12. Only lost core is saved without a color, and only lost core or a rock whose size is optional without a size.
13. A log that passed before there were ranges, remarks and lost core still passes, unless it has a rock called lost core.
14. A size that doesn't end with `phi` gets the same answer as before there were sizes in phi.
15. A size is saved as I typed it, and never rewritten in the other unit.
16. Nothing that I or my editor saved in the copy's folder is deleted, except as README.md's rule for that folder allows.
17. I'm never told that my hole is unchanged, or my draft is kept, when it isn't.

## Other rules that a user would notice
- Rock names and grain classes are compared without regard to case or spacing. A color's letters have to be capitals.
- A color in the chart's ranges is accepted even if no chart prints a chip for it.
- The first interval needn't start at 0.
- Numbers are digits with an optional point. There's no exponent or decimal comma. Only a size in phi has a unit or a minus sign, and -0 is 0.
- A dash, alone, in a range or as a minus, is the keyboard's hyphen. An en dash or a typeset minus won't do. Nor will the letter φ for `phi`.
- Of several colors, the error quotes only the first that's wrong. An empty one is wrong.
- A range's error quotes the whole size. An end that isn't a number is reported first, then one that's 0 mm, and then ends that are equal or reversed.
- Errors come in their fields' order. Two dashes on a listed rock that needs a size get one error, in the size's place. On an unlisted rock they get none of their own.
- A remark is checked no more than a comment is, so a marker that's joined to the end of one is saved with it.
- Lost core has three fields, or six or seven, so a remark on it needs the three dashes. What the list says of a rock called lost core makes no difference.
- The list of rocks may have blank lines and # comments. It's read again after each edit, so it can't be a pipe, and the program stops if it's missing or empty.
- The program also stops, naming the first such line, if the list has a `|` in anything but a comment or `NAME | size optional`. A comment is a whole line, so none can follow a name. One `size optional` line is enough, whatever other lines name that rock.
- A hole's own file opens without markers, and a resumed draft opens with them. A draft is kept without them.
- Only the markers that this round put in are taken out. One that was edited, or a line of your own that starts with `!! `, stays and is an error. A line that you type in that round, word for word as one of them, can't be told from it.
- A new hole starts as a heading, and its file is only made if that's changed. A log with only comments has no errors, so it's saved.
- A blank edit doesn't cancel if the text that was opened was blank too, unless that's a blank draft of a hole that has text. Zero-width spaces count as blank.
- A new hole's permissions follow the umask. A new draft gets its hole's permissions less the umask, or those of any new file if the hole is new. It gets the hole's group and ACL too, and is private if it can't. A draft that's already there keeps its permissions.
- If you can't write a colleague's draft, the program stops before the editor opens. A read-only draft of your own is made writable.
- Enter reopens the draft. Ctrl-C, Ctrl-D or the end of the input quits. With no terminal, answers are read as lines from standard input.
- A draft's first line says which version of the hole it was begun from, and isn't shown in the editor. If the hole has changed since, or that line is missing, the program stops until the draft is deleted or given the first line that the message shows.
- Only the name that you give is refused for ending with `.draft`, in lower case. A link to another hole's draft opens like any other file.
- If the draft is a symbolic link, or the hole is a link to it, the program stops.
- If the draft can't be written, or another run has changed it, the text is printed on standard output and nothing is saved. The editor's copy and its backups stay too, as unfinished edits. If the edit changed nothing and the hole has changed, the run says that as well.
- When you quit, or a save fails, the draft counts as kept if all that's below its first line is exactly your text. Otherwise the text is only printed, since the editor's copy has gone by then.
- If the editor exits with an error, the hole and the draft stay as they were. Anything that it saved is left, with its markers, in the editor's copy, which the message names.
- The editor's copy is under the hole's folder. If it can't be made there, or the folder is named by a path that isn't UTF-8, the program stops before the editor opens.
- Each run names the files that other runs on that hole have, or have left, before the editor first opens. It names its own each time the editor closes.
- Like the draft, the copy goes by the name that you give, so a hole that's a link has its own. A folder that can't be searched for copies gets a warning, and the run goes on.
- The rule for the copy's folder also covers the files in any folder that's made inside it. A link counts as a file, and isn't followed. Empty folders aren't named, and go with the copy's folder.
- The helper files are an empty one with a name like tmp-81-5-207-44, and a hidden part of a copy that a killed run was writing.
- A file that isn't UTF-8 isn't opened. A line with U+FFFD (which replaces other bytes that the editor saves) or a lone carriage return is an error, even in a comment. The one exception is a carriage return that ends the file, and a marker doesn't take that for a line ending.
