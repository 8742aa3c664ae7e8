# Reviews

## 2027-01-07, of c460c46
Two bugs, which both delete the only copy of someone's work. I found no wrong answer from the check itself.

Below, rocks.txt has `sandstone`, there's no dh1.txt yet, and LINE is `0 | 1.5 | sandstone | 10YR 5/3 | 0.25 | medium sand`. NOTES.md's line on removing the copy's folder "with the editor's backups in it" describes both results. I count them as bugs all the same, since neither file is a backup of anything.

### Bug 1: a log that's saved under a name that doesn't end with .txt is deleted
- **Input:** Run `EDITOR=vim lithcheck dh1.txt`, type LINE, and then `:saveas %:h/dh1.log` and `:q`. That's Save As, in the copy's own folder. The names `dh1`, `dh1.csv` and `DH1.TXT` do the same. Without vim:

      echo "$LINE" > good
      EDITOR='f() { cp good "$(dirname "$1")/dh1.log"; }; f' lithcheck dh1.txt

- **Right answer:** The saved file is still there, and can be found, as it is with the name `mine.txt`. Rule 7 of NOTES.md says that what I saved in the editor isn't lost when I quit.
- **What it did:** It printed `No errors, and no changes to dh1.txt.` and exited with 0. The saved file was gone, and there was no hole, draft or unfinished edit.

### Bug 2: when the editor crashes, the file that it rescued the work to is deleted
- **Input:** Run `EDITOR=vim lithcheck dh1.txt`, and type LINE without saving. From another terminal, send vim alone SIGTERM or SIGSEGV. Vim prints `Vim: preserving files...`, and its swap file then holds LINE. Without vim:

      EDITOR='f() { cp good "$1.save"; exit 1; }; f' lithcheck dh1.txt

- **Right answer:** The swap file stays, so that `vim -r` can bring the work back, as it would if vim had been run by hand. It does stay if the whole terminal is closed, and the folder stays if an edit had been saved first. The owner has said that logging a hole takes hours in one sitting.
- **What it did:** It printed only `lithcheck: the editor failed: killed(15)`, exited with 2, and removed the folder with the swap file in it.
- Text that had been saved goes the same way if the editor fails halfway through a later save, when it has just moved the copy to its backup's name: `EDITOR='f() { cp good "$1"; mv "$1" "$1~"; exit 1; }; f'`. I saw that only with this script.

### For the owner to decide
README.md or NOTES.md allows each of these, but they could hurt. I saw them all.
1. **Letters that aren't saved as UTF-8 are lost for good.** The remark `трещиноватый`, saved as Windows-1251, is kept in the draft as twelve U+FFFD, and the editor's copy is removed. The line gets an error, but every such remark has to be typed again from memory. Should the copy stay as an unfinished edit?
2. **An editor that doesn't wait looks like success.** With one that returns at once, as `code` does without `--wait`, the run says `No errors, and no changes to dh1.txt.` and exits with 0. The copy's folder is gone, so the editor's later save fails.
3. **"No errors" can be said of a hole that has errors.** Type a wrong line in vim, and then `:w dh1.txt` and `:q!`. The run says `No errors, and no changes to dh1.txt.` and exits with 0, while dh1.txt holds the wrong line. A change to the hole is only noticed if there's something to save.
4. **A marker can be saved in a remark.** One `J` in vim, on a line that ends with `| wet` and is above a marker, saves `| wet !! this size is medium sand` with no warning.
5. **An unfinished edit isn't always private,** though README.md says that it is. An editor script that writes a new file and renames it over the copy left it with mode 644, in a folder with 755, beside a hole with 600.

### What else I tried, and found right
- 200,000 sizes and ranges in both units, on each boundary and 10^-30 to either side, against a model in exact fractions. Every verdict and message agreed, and the draft came back byte for byte after a marked round. So did the recovery of about 400 random logs.
- 150 rounds of six runs at once on one hole, some through a link, with one run sent a signal each round. No saved line was lost, and no error reached the hole.
- Vim at a real terminal: reopening, search and replace, Ctrl-C, Ctrl-D, Ctrl-Z, and closing the terminal.
- Odd and long file names, `..` through a link, a draft cut short, a draft opened as a hole, two logs joined, one run piped into another, and the hole or the list removed, or the folder renamed, during an edit.
- A million faulty lines, marked and reopened once, took 11 s.

I didn't try a second user, a full disk or a real power cut.
