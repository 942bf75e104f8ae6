# Helpers for the scripts that try the package as a user would, in a program outside the project.
# Source this from the package's folder. It has no #! line, so `stet test` doesn't run it.

package=$PWD
scratch=$(mktemp -d)
trap 'rm -rf "$scratch"' EXIT

# Makes an empty program, and goes to its folder.
enter_new_program() {
  cd "$scratch"
  stet new app tool empty > /dev/null
  cd app
}

# Does the same, and adds the package from its folder.
enter_program_with_package() {
  enter_new_program
  stet add "$package" acme/standings
}

# Releases the program that's on the standard input, without an earlier one's saved proofs.
release() {
  cat > src/main.stet
  rm -rf proofs/found
  stet release < /dev/null
}

# Releases the program that's on the standard input, and compares what it prints with the lines given.
expect_output() {
  release
  out/main > "$scratch/printed"
  printf '%s\n' "$@" | diff -u - "$scratch/printed"
}
