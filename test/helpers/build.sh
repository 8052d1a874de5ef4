# Builds the library for the script that reads this file. Scripts run side by side, so each has a folder of its own.
work=dist/test/$(basename "$0" .sh)
library=$work/library
stet build --lib c pool.stet -o "$library"

# compile SOURCE PROGRAM [FLAG...] builds a C program as README.md does.
compile() {
  source=$1 program=$2
  shift 2
  cc -O2 "$@" -iquote "$library" "$source" "$library/libpool.a" -lm -o "$program"
}

compile_strictly() {
  compile "$1" "$2" -Wall -Wextra -Werror
}
