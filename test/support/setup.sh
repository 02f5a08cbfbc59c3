# Each script in test/ begins with this, in the package's folder. It builds the library for C, and
# moves the script to a new folder with the demo's files.

. test/support/checks.sh
. test/support/inputs.sh

package=$PWD

# Scripts may run side by side, so each has a build of its own.
build=$package/dist/test/$(basename "$0" .sh)
stet build --lib c rain.stet -o "$build"
PATH=$build:$PATH

folder=$(mktemp -d)
trap 'rm -r "$folder"' EXIT
cp demo/* "$folder"
cd "$folder"

# Takes the compiler's flags, and then C files of the package. Each becomes a command of the same name.
compile() {
  flags=$1
  shift
  for source; do
    cc $flags -Wall -Wextra -Werror -iquote "$build" "$package/$source" "$build/librain.a" -pthread \
      -o "$build/$(basename "$source" .c)"
  done
}

# The sanitizers catch a result that's leaked, or used after it's freed.
compile_sanitized() { compile '-O1 -g -fsanitize=address,undefined -fno-sanitize-recover=all' "$@"; }

# This is for large inputs, since sanitizers would hide how much time and memory those really take.
compile_optimized() { compile -O2 "$@"; }
