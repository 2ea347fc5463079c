# The scripts in test/ and slow/ read this in, from the package's folder. They run side by side, so
# each builds in a folder of its own under dist/.

# Builds the library in dist/$1, which is then $out.
build_library() {
  out=dist/$1
  stet build --lib c pit.stet -o "$out"
}

# Compiles the program whose source is $1 into $out, with any further files that are given.
compile() {
  c++ -std=c++17 -O2 -Wall -Wextra -Werror -I"$out" -Ihosts/cpp "$@" "$out/libpit.a" -pthread \
    -o "$out/$(basename "$1" .cpp)"
}

# Compiles the check that's named $1, and runs it with any further arguments.
run_check() {
  name=$1
  shift
  compile "hosts/cpp/checks/$name.cpp"
  "$out/$name" "$@"
}
