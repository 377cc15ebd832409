# Helpers for the scripts that use the package as its users do, from a program of their own. The
# package's own proofs say nothing of that, since such a program proves again the claims that it
# relies on, without proofs/found/. Source this from the package's folder.
set -eu

package=$PWD
work=$(mktemp -d)
trap 'rm -rf "$work"' EXIT

stet new "$work/app" tool >/dev/null
cd "$work/app"
rm -r src/main.tests src/rules.stet test
stet add "$package" local/sensorvote

# Prints README.md's Nth block of code in this language.
readme_block() {
  awk -v fence="\`\`\`$1" -v wanted="$2" '
    /^```/ { is_inside = $0 == fence && ++seen == wanted; next }
    is_inside
  ' "$package/README.md"
}

# Releases the program on standard input, and expects it to print the argument.
expect_release() {
  cat >src/main.stet
  rm -rf out
  stet release
  printed=$(out/main)
  if [ "$printed" != "$1" ]; then
    printf 'expected:\n%s\nbut it printed:\n%s\n' "$1" "$printed" >&2
    exit 1
  fi
}
