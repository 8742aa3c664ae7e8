# Notes

## Rules that must always hold
1. The hole's file is never saved while any line has an error.
2. Sizes are compared exactly, in either unit. One that's on a phi boundary is in the coarser class, and one that's smaller by any amount is in the finer. A range passes only under the finest and coarsest classes of the sizes in it.
3. Taking the markers out of a marked draft gives back exactly what I wrote, so no line of mine is ever taken out as a marker.
4. A color is accepted only if its hue step, value and chroma are in the chart's ranges.
5. A rock name is accepted only if it's on the project's list. Lost core isn't a rock, and needn't be.
6. Only lost core is saved without a color, and only lost core or a rock whose size is optional without a size.
7. The intervals that I save have no gaps and no overlaps.
8. A size is saved as I typed it, and never rewritten in the other unit.
9. What I saved in the editor isn't lost when I quit or a save fails, and can be found beside the hole after the program is killed. Nothing that I or my editor saved in the copy's folder is deleted, except as README.md's rule for that folder allows. README.md's limits have the exceptions.
10. My edit doesn't overwrite what someone else saved meanwhile.
11. A blank edit never replaces a hole or a draft that has text.
12. I'm never told that my hole is unchanged, or my draft is kept, when it isn't.

## Other rules that a user would notice

### The log
- A color's letters have to be capitals. A color in the chart's ranges is accepted even if no chart prints a chip for it.
- The first interval needn't start at 0. A log with only comments has no errors, so it's saved.
- In phi, -0 is 0. The letter φ won't do for `phi`.
- A dash, alone, in a range or as a minus, is the keyboard's hyphen. An en dash or a typeset minus won't do.
- A remark is checked no more than a comment is, so a marker that's joined to the end of one is saved with it.
- A remark on lost core needs the three dashes before it. What the list says of a rock called lost core makes no difference.
- A file that isn't UTF-8 isn't opened. A line with U+FFFD or a lone carriage return is an error, even in a comment. The one exception is a carriage return that ends the file, and a marker doesn't take that for a line ending.

### The errors and their markers
- Errors come in their fields' order. Two dashes on a listed rock that needs a size get one error, in the size's place. On an unlisted rock they get none of their own.
- Of several colors, the error quotes only the first that's wrong. An empty one is wrong.
- A range's error quotes the whole size. An end that isn't a number is reported first, then one that's 0 mm, and then ends that are equal or reversed.
- Only the markers that this round put in are taken out. A line of your own that starts with `!! ` stays and is an error. A line that you type in that round, word for word as one of them, can't be told from it.

### The list of rocks
- The list is read again after each edit, so it can't be a pipe, and the program stops if it's missing or empty.
- When a list is refused for a `|`, the message names the first such line. A comment is a whole line, so none can follow a name.
- One `size optional` line is enough, whatever other lines name that rock.

### The edit and the question
- A new hole starts as a heading, and its file is only made if that's changed. Its permissions follow the umask.
- A blank edit doesn't cancel if the text that was opened was blank too, unless that's a blank draft of a hole that has text. Zero-width spaces count as blank.
- If the editor exits with an error, the hole and the draft stay as they were. If it saved a change, the message names its copy.
- At the question, Ctrl-C, Ctrl-D or the end of the input quits. With no terminal, answers are read as lines from standard input.

### The draft
- A draft is kept without its markers. Its first line says which version of the hole it was begun from, and isn't shown in the editor. If the hole has changed since, or that line is missing, the program stops until the draft is deleted or given the first line that the message shows.
- A new hole's draft gets the permissions of any new file. Another new draft gets its hole's group and ACL, and is private if it can't. A draft that's already there keeps its permissions.
- If you can't write a colleague's draft, the program stops before the editor opens. A read-only draft of your own is made writable.
- Only the name that you give is refused for ending with `.draft`, in lower case. A link to another hole's draft opens like any other file.
- If the draft is a symbolic link, or the hole is a link to it, the program stops.
- If the draft can't be written, or another run has changed it, the text is printed on standard output and nothing is saved. If the edit changed nothing and the hole has changed, the run says that as well.
- When you quit, or a save fails, the draft counts as kept if all that's below its first line is exactly your text. Otherwise the text is only printed, since the editor's copy has gone by then.

### The editor's copy
- If the copy can't be made, or the hole's folder is named by a path that isn't UTF-8, the program stops before the editor opens.
- Each run names other runs' files before the editor first opens, and its own each time the editor closes.
- Like the draft, the copy goes by the name that you give, so a hole that's a link has its own. A folder that can't be searched for copies gets a warning, and the run goes on.
- The rule for the copy's folder also covers the files in any folder that's made inside it. A link counts as a file, and isn't followed. Empty folders aren't named, and go with the copy's folder.
- The helper files are an empty one with a name like tmp-81-5-207-44, and a hidden part of a copy that a killed run was writing.
