# Reviews

## 2027-01-07, of c460c46
Two bugs, which both delete the only copy of someone's work. I found no wrong answer from the check itself.

Below, rocks.txt has `sandstone`, there's no dh1.txt yet, and LINE is `0 | 1.5 | sandstone | 10YR 5/3 | 0.25 | medium sand`. NOTES.md's line on removing the copy's folder "with the editor's backups in it" describes both results. I count them as bugs all the same, since neither file is a backup of anything.

### Bug 1: a log that's saved under a name that doesn't end with .txt is deleted
- **Input:** Run `EDITOR=vim lithcheck dh1.txt`, type LINE, and then `:saveas %:h/dh1.log` and `:q`. That's Save As, in the copy's own folder. The names `dh1`, `dh1.csv` and `DH1.TXT` do the same. Without vim:

      echo "$LINE" > good
      EDITOR='f() { cp good "$(dirname "$1")/dh1.log"; }; f' lithcheck dh1.txt

- **Right answer:** The saved file is still there, and can be found, as it is with the name `mine.txt`. Rule 7 of NOTES.md says that what I saved in the editor isn't lost when I quit.
- **What it did:** It printed `No errors, and no changes to dh1.txt.` and exited with 0. The saved file was gone, and there was no hole, draft or unfinished edit.

### Bug 2: when the editor crashes, the file that it rescued the work to is deleted
- **Input:** Run `EDITOR=vim lithcheck dh1.txt`, and type LINE without saving. From another terminal, send vim alone SIGTERM or SIGSEGV. Vim prints `Vim: preserving files...`, and its swap file then holds LINE. Without vim:

      EDITOR='f() { cp good "$1.save"; exit 1; }; f' lithcheck dh1.txt

- **Right answer:** The swap file stays, so that `vim -r` can bring the work back, as it would if vim had been run by hand. It does stay if the whole terminal is closed, and the folder stays if an edit had been saved first. The owner has said that logging a hole takes hours in one sitting.
- **What it did:** It printed only `lithcheck: the editor failed: killed(15)`, exited with 2, and removed the folder with the swap file in it.
- Text that had been saved goes the same way if the editor fails halfway through a later save, when it has just moved the copy to its backup's name: `EDITOR='f() { cp good "$1"; mv "$1" "$1~"; exit 1; }; f'`. I saw that only with this script.

### For the owner to decide
README.md or NOTES.md allows each of these, but they could hurt. I saw them all.
1. **Letters that aren't saved as UTF-8 are lost for good.** The remark `трещиноватый`, saved as Windows-1251, is kept in the draft as twelve U+FFFD, and the editor's copy is removed. The line gets an error, but every such remark has to be typed again from memory. Should the copy stay as an unfinished edit?
2. **An editor that doesn't wait looks like success.** With one that returns at once, as `code` does without `--wait`, the run says `No errors, and no changes to dh1.txt.` and exits with 0. The copy's folder is gone, so the editor's later save fails.
3. **"No errors" can be said of a hole that has errors.** Type a wrong line in vim, and then `:w dh1.txt` and `:q!`. The run says `No errors, and no changes to dh1.txt.` and exits with 0, while dh1.txt holds the wrong line. A change to the hole is only noticed if there's something to save.
4. **A marker can be saved in a remark.** One `J` in vim, on a line that ends with `| wet` and is above a marker, saves `| wet !! this size is medium sand` with no warning.
5. **An unfinished edit isn't always private,** though README.md says that it is. An editor script that writes a new file and renames it over the copy left it with mode 644, in a folder with 755, beside a hole with 600.

### What else I tried, and found right
- 200,000 sizes and ranges in both units, on each boundary and 10^-30 to either side, against a model in exact fractions. Every verdict and message agreed, and the draft came back byte for byte after a marked round. So did the recovery of about 400 random logs.
- 150 rounds of six runs at once on one hole, some through a link, with one run sent a signal each round. No saved line was lost, and no error reached the hole.
- Vim at a real terminal: reopening, search and replace, Ctrl-C, Ctrl-D, Ctrl-Z, and closing the terminal.
- Odd and long file names, `..` through a link, a draft cut short, a draft opened as a hole, two logs joined, one run piped into another, and the hole or the list removed, or the folder renamed, during an edit.
- A million faulty lines, marked and reopened once, took 11 s.

I didn't try a second user, a full disk or a real power cut.

## 2027-01-07, of 831d674
A second review of the same code, so both bugs above are still there. I found three more. The first two lose saved text, but only after unusual steps, and the third is small. Again, the check itself gave no wrong answer.

Below, rocks.txt has `sandstone` and `shale`. LINE is as above, and BAD is LINE with `fine` for `medium`.

### Bug 3: a copy that was renamed to another .txt name is deleted if the editor fails
- **Input:** With no dh1.txt, run `EDITOR=vim lithcheck dh1.txt` and type LINE. Rename the file by `:saveas %:h/mine.txt` and `:call delete(@#)`, and leave by `:cq`. Without vim:

      echo "$LINE" > good
      EDITOR='f() { cp good "$1"; mv "$1" "$(dirname "$1")/mine.txt"; exit 1; }; f' lithcheck dh1.txt

- **Right answer:** mine.txt stays. README.md says that files in the copy's folder are deleted "unless one's name ends with .txt", and NOTES.md that what a failed editor saved is left. It does stay after `:q`, or after `:cq` if the first file is still there.
- **What it did:** It printed only `lithcheck: the editor exited with 1`, and exited with 2. mine.txt was gone, and there was no hole, draft or unfinished edit. Unlike in bugs 1 and 2, the file has a name that's meant to be safe.

### Bug 4: quitting says that the draft is kept when it's gone
- **Input:** dh1.txt holds `# dh1`. Run `EDITOR=vim lithcheck dh1.txt`, add BAD, save and close, and leave the question unanswered, as at the end of a shift. In another terminal, either delete dh1.txt.draft, or run `EDITOR='sed -i /sandstone/d' lithcheck dh1.txt`, as a colleague who takes the line out would. Then answer `n` in the first.
- **Right answer:** BAD can still be found, since rule 7 says that what I saved in the editor isn't lost when I quit. At the least, the run says that the draft is gone. When a draft is changed while the editor is open, it does say so, and prints the text.
- **What it did:** It printed `Not saved. The draft is kept in dh1.txt.draft.` and exited with 1. There was no such file, and BAD was in no other.
- The second run had no warning either. It said only that it was resuming the draft, though README.md says that each run names the edit of "a run that's still going".

### Bug 5: a marker spoils the line endings of a Windows log whose last line is faulty
- **Input:** A hole with CR LF between its lines and nothing after the last, as Notepad often leaves it:

      printf '0 | 1 | shale | N5 | 0.002 | clay\r\n1 | 2 | shale | N5 | 0.25 | clay' > dh1.txt

  Run `EDITOR=vim lithcheck dh1.txt`, type `:q`, and press Enter to reopen it. Mend it by `:%s/0.25/0.002/`, add a remark to the first line by `ggA | wet`, and type `:wq`.
- **Right answer:** It's saved, with CR LF throughout, since both lines are right. The same keys do save it if the hole's last line has an ending.
- **What it did:** The marker ended with LF alone, so vim took the draft for a Unix file and showed `^M` on the first line. The run then refused that line with `end each line with LF or CR LF, not with CR alone`. Without the remark, it saved the hole with CR LF on one line and LF on the other.

### For the owner to decide
I saw each of these.
1. **A hole with a hard link is split from it without a word.** After `ln dh1.txt other.txt` and a save of dh1.txt, other.txt still holds the old log.
2. **A link that's moved on can put one hole's log in another.** With `current.txt` a link to a new dh1.txt, quit with a draft, and point the link at a new dh2.txt. The next run resumes dh1's draft, and saves it as dh2.txt. Likewise, if a link to the hole's folder is moved during an edit, a new hole is saved in the other folder.
3. **A draft that's kept under a link's name is hidden from the hole's own name.** A run on dh1.txt doesn't mention current.txt.draft. Once it has saved, that draft is out of date, and its author is told to delete it or bring it up to date.
4. **A private hole's draft can be readable by all.** If the hole is given mode 600 after its draft was made, later edits still go into a draft with 644. So do those of a hole that's in a private folder, and is opened through a link outside it.
5. **Other line breaks can hide intervals in a comment.** `# heading`, U+2028 and then `0 | 1 | junk | X | 9 | clay` is saved with no errors, though some editors show two lines. U+2029, U+0085, a vertical tab and a form feed do the same. Only a lone carriage return is refused.
6. **Turkish names do depend on case,** though NOTES.md says that no rock name does. With `KUMTAŞI` on the list, `kumtaşı` is refused and the misspelled `kumtaşi` passes. German, Greek and Russian names were right.
7. **Joining two lists can lose a rock.** If the second begins with a byte-order mark, its first rock "isn't on the project's list", though it can be seen there.

### What else I tried, and found right
- 4,412 runs of the built program under strace, each with an I/O error, a full disk, SIGKILL or SIGTERM at one of its file calls. They covered new and old holes, with and without a draft, and good and bad edits. No saved edit or earlier draft was lost, no error reached the hole, and the next run could always save. A real limit on file size lost nothing either.
- 6,000 random texts of odd characters, line endings, marker look-alikes and broken fields, reopened once if faulty. None caused a panic, and each that wasn't blank was saved or kept byte for byte.
- The question with redirected input or output, in the background, and on a dumb or tiny terminal. Ctrl-C in ed, in a wrapper script and in vim's `:!`, and SIGTERM or SIGHUP to the whole job.
- An edit of over 11 minutes, an editor that leaves a child running, quotes and `$` in folders' names, and a folder with a default ACL.
- A depth with a million digits, and a million colors, lost intervals or listed rocks. Each took under 2 s.

I didn't try a second user or a real power cut, and the full disk was only simulated.
