# What the scripts beside this file share. It has no #! line, so stet doesn't run it as one of them.
set -e

package=$PWD
suite=$(mktemp -d)
trap 'rm -rf "$suite"' EXIT

# Makes a project of this name that has added the package, and moves there. What `stet add` printed
# is in added.txt.
start_project() {
  mkdir -p "$suite/$1/src"
  cd "$suite/$1"
  grep '^stet ' "$package/package.stet" > package.stet
  stet add "$package" hw/fifoscore > added.txt 2>&1 || { cat added.txt; exit 1; }
}

# Takes a heading of README.md and a number from 1, and prints that fenced block of its section.
readme_block() {
  awk -v heading="## $1" -v wanted="$2" '
    /^```/ { is_fenced = !is_fenced; if (is_fenced && is_in_section) number++; next }
    /^## / && !is_fenced { is_in_section = $0 == heading }
    is_in_section && is_fenced && number == wanted { print; was_found = 1 }
    END { exit !was_found }
  ' "$package/README.md"
}

# Takes an exit code, an output and a command that should give them. The command gets this
# function's standard input.
expect_run() {
  expected="$1: $2"
  shift 2
  output=$("$@") && code=0 || code=$?
  [ "$code: $output" = "$expected" ] ||
    { echo "expected '$expected', but got '$code: $output'"; exit 1; }
}

# Takes the start of an error, and a command that should fail with it.
expect_refusal() {
  error=$1
  shift
  if "$@" > refusal.txt 2>&1; then echo "'$*' should refuse this:"; cat src/main.stet; exit 1; fi
  grep -qF "error: $error" refusal.txt || { cat refusal.txt; exit 1; }
}
