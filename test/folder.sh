#!/bin/sh
# The designer clears the folder away in the middle of a long film, and then makes a short one.
set -e

samples=$(dirname "$0")/../drawings
film_heart() {
  "$PROGRAM" "$samples/heart.txt" "$samples/heart.txt" --out "$1" --size 100 --turn 3 --pause 2
}

# Runs a command once frame 20 has appeared. The film is held meanwhile, so it can't finish first.
interrupt_film() {
  rm -rf frames old
  "$PROGRAM" "$samples/rabbit.txt" "$samples/teapot.txt" --out frames --size 600 \
    > printed 2> errors &
  film=$!
  until [ -e frames/frame-0020.ppm ]; do kill -0 $film; sleep 0.01; done
  kill -STOP $film
  code=0
  eval "$1" > /dev/null || { kill -KILL $film; exit 1; }
  kill -CONT $film
  wait $film || code=$?
  test "$code" = 3
  test ! -s printed
  grep -q '^hedge: frames' errors
}

film_heart heart > /dev/null

interrupt_film 'rm -r frames && film_heart frames'
diff -r heart frames

interrupt_film 'mv frames old && film_heart frames'
diff -r heart frames
test ! -e old/report.txt

interrupt_film 'rm frames/*'
test ! -e frames/report.txt
