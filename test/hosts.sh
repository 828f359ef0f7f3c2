#!/bin/sh
# Builds the library for C, and runs the C programs in hosts/c. It runs in the package's folder.
set -eu

stet build --lib c readiness.stet -o dist/c

# Compiles a program, which is in hosts/c unless another folder follows its name.
compile() {
  cc -O2 -Wall -Wextra -Werror -iquote dist/c "${2:-hosts/c}/$1.c" dist/c/readiness_rt.c \
    dist/c/libreadiness.a -pthread -o "dist/$1"
}

readme_block() {
  sed -n "/^\`\`\`$1\$/,/^\`\`\`\$/p" README.md | sed '1d;$d'
}

compile test
dist/test
compile out_of_memory
dist/out_of_memory
if command -v valgrind >/dev/null; then
  valgrind -q --leak-check=full --error-exitcode=1 dist/test
  valgrind -q --leak-check=full --error-exitcode=1 dist/out_of_memory
  valgrind -q --tool=helgrind --error-exitcode=1 dist/test
fi

compile course
dist/course > dist/course.out
diff hosts/c/course.expected dist/course.out

readme_block c > dist/example.c
compile example dist
dist/example > dist/example.out
readme_block text | diff - dist/example.out

# These are about the size of the New Testament and the Septuagint together, in verses, and of the
# New Testament in verses and as one passage.
compile scale
dist/scale 750000 20 17000
dist/scale 138000 17 5400
dist/scale 138000 138000 5400
