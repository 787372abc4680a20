#!/bin/sh
# Builds the library for C, and runs the C tests and the sample lesson.
set -eu

stet build --lib c canal.stet -o dist/c
for program in tests lesson; do
  cc -O2 -Wall -Wextra -Werror -iquote dist/c "hosts/c/$program.c" dist/c/libcanal.a -o "dist/$program"
done

dist/tests
dist/lesson > dist/lesson.txt
diff hosts/c/lesson.txt dist/lesson.txt
