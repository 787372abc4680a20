#!/bin/sh
# Times fronts on 10 km of canal with cells of 5 and 10 m, through the C library.
set -eu

stet build --lib c canal.stet -o dist/delays
cc -O2 -Wall -Wextra -Werror -iquote dist/delays hosts/c/delays.c dist/delays/libcanal.a -o dist/delays/run
dist/delays/run
