#!/bin/sh
# Whatever the command line names, the built program, $PROGRAM, either refuses it before the editor
# opens or saves a good log. It starts in an empty folder.
set -eu
unset VISUAL
export EDITOR='touch ../opened; cp ../good'

echo '0 | 1.5 | sandstone | 10YR 5/3 | 0.25 | medium sand' > good
failures=0
saves=0
for hole in new old folder link dangling lost; do
  for ending in '' / // /. /.. /dh1; do
    for rocks in rocks.txt rocks-link folder missing /dev/null /dev/stdin; do
      rm -rf project opened
      mkdir project project/folder
      cd project
      echo sandstone > rocks.txt
      echo '# old' > old
      ln -s rocks.txt rocks-link
      ln -s old link
      ln -s unmade dangling
      ln -s unmade/dh1 lost

      code=0
      cat rocks.txt | "$PROGRAM" "$hole$ending" --rocks $rocks > ../out 2>&1 || code=$?
      if [ $code = 0 ] && cmp -s ../good "$hole$ending"; then
        saves=$((saves + 1))
      elif [ $code != 2 ] || [ -e ../opened ]; then
        echo "$hole$ending --rocks $rocks: $(tail -n 1 ../out)"
        failures=$((failures + 1))
      fi
      cd ..
    done
  done
done

[ $failures = 0 ]

# new, old, link, dangling and folder/dh1, with each of the two real lists.
[ $saves = 10 ]
