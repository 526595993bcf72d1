#!/bin/sh
# Starts the built program, PROGRAM, on odd layouts of the book's folder. The simulated machine doesn't
# hold it to its limits, which log a line of their own for a read that leaves the folder.
set -eu

# With no terminal the game always exits with 1. It must say just this line.
says() {
  expected="one-teacher: $1"
  shift
  code=0
  said=$("$@" 2>&1 </dev/null) || code=$?
  if [ "$code" != 1 ] || [ "$said" != "$expected" ]; then
    echo "$*: exited with $code, and said: $said"
    exit 1
  fi
}

is_link="is a link, but --book can name the real folder"

mkdir A L
echo junk > A/book
ln -s ../A/book L/book
says "the book in L $is_link" "$PROGRAM" --book L

# A game that asks for a terminal has got past its book.
plays="can't use the terminal: there's no terminal to read keys from or to draw on"

touch f
for name in f f/ f/.; do
  says "the book in $name can't be read: it isn't a folder" "$PROGRAM" --book "$name"
done
says "$plays" "$PROGRAM" --book f/school
says "$plays" env -u XDG_DATA_HOME -u LOCALAPPDATA HOME=/dev/null "$PROGRAM"
