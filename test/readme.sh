#!/bin/sh
# Builds README.md's examples as a reader would, and checks what it says of them.
set -eu

dir=dist/readme
stet build --lib c canal.stet -o $dir

# Prints one of README.md's code blocks, given its language and its place among those in it.
block() {
  awk -v fence="\`\`\`$1" -v wanted="$2" '
    /^```/ { is_inside = $0 == fence && ++count == wanted; next }
    is_inside' README.md
}

play() {
  cc -O2 -Wall -Wextra -Werror -iquote $dir "$dir/$1.c" $dir/libcanal.a -o "$dir/$1"
  "$dir/$1" > "$dir/$1.txt"
}

block c 1 > $dir/main.c
play main
block text 1 | diff - $dir/main.txt

sed 's/600 \* second/21600 * second/' $dir/main.c > $dir/six_hours.c
play six_hours
grep -qx 'The clock reads 21600000000 microseconds.' $dir/six_hours.txt

# The second block changes the plan, and the two after it carry the lesson on.
test "$(grep -c '^```c$' README.md)" -eq 4
block c 2 > $dir/plan.part
{ block c 3; block c 4; } > $dir/lesson.part
sed -e "/Changes to the plan go here/r $dir/plan.part" \
  -e "/More of the lesson goes here/r $dir/lesson.part" $dir/main.c > $dir/pasted.c
play pasted
grep -q ' over, .* under$' $dir/pasted.txt
grep -qx '1.48 before, 1.12 now' $dir/pasted.txt
