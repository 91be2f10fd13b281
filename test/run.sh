#!/bin/sh
# Tries what a simulated disk can't show, on the built program. It runs in an empty folder.
set -eu

mkdir mail
printf 'From a@b Tue Mar  5 10:00:00 2024\nSubject: Hello\n\nred fox \377\n' > mail/inbox
cp mail/inbox original
chmod 444 mail/inbox

# A mailbox outside the working folder gets an index beside it, which only its owner can read.
(mkdir elsewhere && cd elsewhere && "$PROGRAM" index ../mail/inbox)
ls -ld mail/inbox.index | grep -q '^drwx------'
"$PROGRAM" search '"red fox"' mail/* | grep -q Hello
"$PROGRAM" show --raw mail/inbox 1 | cmp - original
cmp mail/inbox original

# A change is noticed even if the file keeps its size and its time.
chmod 644 mail/inbox
touch -r mail/inbox stamp
LC_ALL=C sed 's/fox/dog/' original > mail/inbox
touch -r stamp mail/inbox
"$PROGRAM" search dog mail/inbox 2> err | grep -q Hello
grep -q rebuilt err

# Nothing is written to the mailbox, even if the index's files have been replaced by links to it.
cp mail/inbox original
for file in mail/inbox.index/*; do ln -f mail/inbox "$file"; done
"$PROGRAM" index mail/inbox | grep -q damaged
cmp mail/inbox original

for file in mail/inbox.index/*; do ln -sf ../inbox "$file"; done
code=0
"$PROGRAM" index mail/inbox || code=$?
[ "$code" = 2 ]
cmp mail/inbox original

# A pipe has no offsets, so it's refused without waiting for a writer.
mkfifo pipe
code=0
"$PROGRAM" index pipe || code=$?
[ "$code" = 2 ]
[ ! -e pipe.index ]

# Output that can't be written is trouble like any other.
for command in 'index original' 'search dog original' 'search --sort newest dog original' \
    'search --count day dog original' 'show original 1' 'show --raw original 1'; do
  code=0
  "$PROGRAM" $command > /dev/full 2> err || code=$?
  [ "$code" = 2 ]
  grep -q '^mailindex: standard output: the disk is full$' err
done

# A reader that has seen enough, as head has, ends a command quietly.
(cat original && yes 'red dog' | head -n 200000 && yes 'From - 9:00:00' | head -n 20000) > long
"$PROGRAM" index long
for command in 'search not(cat) long long' 'search --sort oldest not(cat) long long' \
    'show long 1' 'show --raw long 1'; do
  (code=0; "$PROGRAM" $command 2> err || code=$?; echo "$code" > code) | head -n 1
  [ "$(cat code)" = 141 ]
  [ ! -s err ]
done
