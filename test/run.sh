#!/bin/sh
# Runs the built program, $PROGRAM, with real editors. It starts in an empty folder.
set -eu
unset VISUAL

# Runs the program with the editor $2, saves what it prints in out and err, and expects exit code $1.
expect_exit() {
  expected_code=$1
  editor=$2
  shift 2
  code=0
  EDITOR=$editor "$PROGRAM" "$@" > out 2> err || code=$?
  if [ "$code" != "$expected_code" ]; then
    echo "$editor $*: expected exit code $expected_code, but got $code: $(cat err)"
    exit 1
  fi
}

printf 'sandstone\nshale\n' > rocks.txt
echo '0 | 1.5 | sandstone | 10YR 5/3 | 0.25 | medium sand' > good
echo '0 | 1.5 | sandstone | 10YR 5/3 | 0.25 | fine sand' > bad
mkdir holes

expect_exit 0 'cp good' holes/dh1
cmp good holes/dh1

expect_exit 1 'cp bad' holes/dh1 < /dev/null
grep -qF 'line 1: 0.25 mm is medium sand, not "fine sand"' err
cmp good holes/dh1

expect_exit 2 no-such-editor holes/dh1
cmp good holes/dh1

# The kept draft comes back marked, and is reopened once more before it's mended.
cat > mend <<'END'
if [ -e shown ]; then sed 's/| fine sand/| medium sand/' shown > "$1"; else cp "$1" shown; fi
END
echo y | expect_exit 0 'sh mend' holes/dh1
{ echo '!! this size is medium sand'; cat bad; } | cmp - shown
cmp good holes/dh1
[ "$(ls -A holes)" = dh1 ]

# VISUAL comes before EDITOR, unless it's empty.
mkdir chosen
(export VISUAL='cp good'; expect_exit 0 'cp bad' chosen/dh1.txt < /dev/null)
echo 'No errors. Saved chosen/dh1.txt.' | cmp - out
cmp good chosen/dh1.txt
rm chosen/dh1.txt
(export VISUAL=; expect_exit 0 'cp good' chosen/dh1.txt)
echo 'No errors. Saved chosen/dh1.txt.' | cmp - out
cmp good chosen/dh1.txt

# An editor that's killed before it saves leaves nothing behind.
mkdir unsaved
expect_exit 2 'kill -TERM $$; :' unsaved/dh1.txt
echo 'lithcheck: the editor failed: killed(15)' | cmp - err
[ ! -s out ]
[ -z "$(ls -A unsaved)" ]

# A link either way between a hole and its draft is refused, whether or not the file is there yet.
mkdir links
cp good links/a
ln -s a links/a.draft
ln -s ../links/b links/b.draft
cp good links/c.draft
ln -s c.draft links/c
ln -s d.draft links/d
for hole in a b c d; do
  expect_exit 2 'cp bad' links/$hole < /dev/null
  grep -qx 'lithcheck: the draft is a link, or the hole is a link to it.*' err
done
cmp good links/a
cmp good links/c
[ ! -e links/b ]
[ ! -e links/d ]

# So is a link that's made during the edit, and the text is printed.
expect_exit 2 'ln -s e links/e.draft; cp bad' links/e < /dev/null
cmp bad out
[ ! -e links/e ]

# A draft isn't written through a link to another hole.
ln -s h links/g.draft
expect_exit 2 'cp bad' links/g < /dev/null
[ ! -e links/h ]

# A hole may be a link to any other file.
ln -s ../holes/dh3 links/f
expect_exit 0 'cp good' links/./f
cmp good holes/dh3

# A new hole gets the permissions of any new file, and an old one keeps its own.
mkdir modes
(umask 002; expect_exit 0 'cp good' modes/shared)
(umask 077; expect_exit 0 'cp good' modes/private)
(umask 077; echo '# old' > modes/old; umask 002; expect_exit 0 'cp good' modes/old)
ls -l modes/shared | grep -q '^-rw-rw-r--'
ls -l modes/private | grep -q '^-rw-------'
ls -l modes/old | grep -q '^-rw-------'

# A draft doesn't show a private hole to others.
(umask 002; expect_exit 1 'cp bad' modes/old < /dev/null)
ls -l modes/old.draft | grep -q '^-rw-------'

# Otherwise colleagues share it, as far as they share the hole.
echo '# old' > modes/group
chmod 640 modes/group
for hole in new shared group; do (umask 002; expect_exit 1 'cp bad' modes/$hole < /dev/null); done
ls -l modes/new.draft | grep -q '^-rw-rw-r--'
ls -l modes/shared.draft | grep -q '^-rw-rw-r--'
ls -l modes/group.draft | grep -q '^-rw-r-----'

# A pipe can't be read again after the edit, so it's refused as the list before the editor opens.
cat rocks.txt | expect_exit 2 'touch opened; cp good' piped --rocks /dev/stdin
[ ! -e opened ] || { echo 'the editor was opened'; exit 1; }

# The hole needn't be in the working folder.
mkdir elsewhere
cd elsewhere
expect_exit 0 'cp ../good' ../holes/dh2 --rocks ../rocks.txt
cmp ../good ../holes/dh2
cd ..

# The editor's copy is under the hole's folder, and goes with any backup that the editor made of it.
# The hole's name is as long as its draft's allows, or isn't UTF-8.
cat > back-up <<'END'
cd /
case $1 in */tidy/*) cp "$1" "$1~" && cp "$OLDPWD/good" "$1" ;; *) exit 1 ;; esac
END
latin1=$(printf 'gr\350s')
for name in dh1 "$(printf %0235d 0)" "$(printf %0236d 0)" "$(printf %0249d 0)" "$latin1"; do
  rm -rf tidy
  mkdir tidy
  TMPDIR=/nowhere expect_exit 0 'sh back-up' "tidy/$name"
  [ "$(ls -A tidy)" = "$name" ]
done

# Nor need the working folder's name be UTF-8.
mkdir "$latin1"
(cd "$latin1"; expect_exit 0 'cp ../good' dh1 --rocks ../rocks.txt)

# A killed run's copy is named by the next. Whatever the umask, colleagues can find it but not read it.
mkdir killed
echo 'cp good "$1"; kill -9 $PPID' > save-and-kill
(umask 077; expect_exit 137 'sh save-and-kill' killed/dh3.txt) 2> /dev/null
expect_exit 0 true killed/dh3.txt
file=$(sed -n 's|^An unfinished edit of killed/dh3.txt is in \(killed/.*\)\.$|\1|p' err)
cmp good "$file"
ls -l "$file" | grep -q '^-rw-------'
ls -ld "$(dirname "$file")" | grep -q '^drwxr-xr-x'

# A text that's saved under another name in the copy's folder isn't removed with it.
mkdir renamed
echo 'cp good "$(dirname "$1")/mine.txt"' > save-as
expect_exit 0 'sh save-as' renamed/dh1
expect_exit 0 true renamed/dh1
cmp good "$(sed -n 's|^An unfinished edit of renamed/dh1 is in \(.*/mine.txt\)\.$|\1|p' err)"

# Whatever else is put there stays and is named: a link isn't followed, and a name needn't be UTF-8.
mkdir odd
cat > litter <<'END'
cd "$(dirname "$1")"
ln -s ../../good 'link~'
ln -s ../../holes .link
ln -s me@host.1 .#lock
mkfifo pipe
touch "$(printf 'gr\350s')" "$(printf 'gr\350s~')"
END
for editor in 'sh litter' true; do
  expect_exit 0 "$editor" odd/dh1
  [ "$(grep -c '^An unfinished edit of odd/dh1 is in ' err)" = 4 ]
  [ "$(wc -l < err)" = 4 ]
done
[ -s good ]
cmp good holes/dh1
rm odd/*/.link odd/*/.#lock odd/*/pipe odd/*/"$latin1"
expect_exit 0 true odd/dh1
[ -z "$(ls -A odd)" ]

# Nothing is tidied through a link that's named like a copy's folder.
mkdir -p odd/boxes/empty
ln -s boxes odd/dh1.unfinished-00000000
expect_exit 0 true odd/dh1
[ -d odd/boxes/empty ]
