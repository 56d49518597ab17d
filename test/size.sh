#!/bin/sh
# Runs the built program on a long chain and long listings.
set -eu

# 50,000 clauses, in 500 changes.
awk 'BEGIN {
  srand(2755)
  split("u g o ug go a", who); split("+ - + - =", operator); split("r w x X s t rw rX u g o", what)
  for (n = 1; n <= 50000; n++)
    printf "%s%s%s%s", who[1 + int(rand() * 8)], operator[1 + int(rand() * 5)],
      what[1 + int(rand() * 11)], n % 100 ? "," : "\n"
}' > changes
awk 'BEGIN { for (n = 0; n < 500000; n++) print "-rw-rw-rw- 1 ann ann 5 Jan  6 05:58 file-" n }' > files

start=$(date +%s)
"$PROGRAM" explain --listing files -- $(cat changes) 0640 > out
echo "50,000 clauses on 500,000 files took $(( $(date +%s) - start )) s"

test "$(grep -c '^0666 -rw-rw-rw-  ->  0640 -rw-r-----  file-' out)" = 500000
test "$(tail -n 1 out)" = '500,000 of 500,000 modes would change.'

# A tree of 500,000 names with no kinds, shuffled. The first 125,000 have up to four entries each.
awk 'BEGIN {
  srand(2775)
  path[0] = "site"
  for (n = 1; n < 500000; n++) path[n] = path[int((n - 1) / 4)] "/entry-" n
  for (left = 500000; left > 0; left--) {
    pick = int(rand() * left) % left
    print "755 " path[pick]
    path[pick] = path[left - 1]
  }
}' > tree

start=$(date +%s)
"$PROGRAM" explain a-x+X --listing tree > out
echo "500,000 shuffled names with no kinds took $(( $(date +%s) - start )) s"

test "$(grep -c '^0755 drwxr-xr-x  ==  0755 drwxr-xr-x  site' out)" = 125000
test "$(tail -n 1 out)" = '375,000 of 500,000 modes would change.'

# On the same tree, 1,000 lines for single files and 20 for the whole of it.
{
  for round in 1 2 3 4 5; do
    echo 'chmod -R u+rwX,go-w site'
    echo 'chmod -R o-rx site/*'
    echo 'find . -type d -exec chmod 2750 {} +'
    echo 'find site -type f -exec chmod 640 {} \;'
  done
  grep -E 'entry-[2-4][0-9]{5}$' tree | head -n 1000 | sed 's/^755/chmod 600/'
} > script

start=$(date +%s)
"$PROGRAM" preview script --listing tree > out
echo "1,020 lines of a script on 500,000 rows took $(( $(date +%s) - start )) s"

test "$(grep -c '^0755 drwxr-xr-x  ->  2750 drwxr-s---  site' out)" = 125000
test "$(grep -c '^0755 -rwxr-xr-x  ->  0640 -rw-r-----  site' out)" = 374000
test "$(grep -c '^0755 -rwxr-xr-x  ->  0600 -rw-------  site' out)" = 1000

start=$(date +%s)
"$PROGRAM" preview script --listing tree --combined > combined
echo "The same with --combined took $(( $(date +%s) - start )) s"

sed 's/  \[[^ ]*\]$//' combined | cmp - out
test "$(grep -c '  \[2750\]$' combined)" = 125000
test "$(grep -c '  \[640\]$' combined)" = 374000
test "$(grep -c '  \[600\]$' combined)" = 1000

# The single files come first, each with its own change and mask, so no two share an expression's work.
{
  grep -E 'entry-[2-4][0-9]{5}$' tree | head -n 1000 |
    awk '{ printf "umask %03o\nchmod +rw,-%o %s\n", NR % 512, NR, $2 }'
  echo 'umask 027'
  for round in 1 2 3 4 5; do
    echo 'chmod -R u+rwX,go-w site'
    echo 'chmod -R o=g,g=u site'
    echo 'chmod -R +X,-w site'
    echo 'chmod -R g+s,o-r site'
  done
} > script

start=$(date +%s)
"$PROGRAM" preview script --listing tree --combined > combined
echo "1,000 different chains on 500,000 rows took $(( $(date +%s) - start )) s"

test "$(grep -c '\]$' combined)" = 500000
