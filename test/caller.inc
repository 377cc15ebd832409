# Helpers for the scripts that use the package as its users do, from a program of their own. The
# package's own proofs say nothing of that, since such a program proves again the claims that it
# relies on, without proofs/found/. Source this from the package's folder.
set -eu

package=$PWD
work=$(mktemp -d)
trap 'rm -rf "$work"' EXIT

stet new "$work/app" tool >/dev/null
cd "$work/app"
rm -r src/main.tests src/rules.stet test
stet add "$package" local/sensorvote

# Prints README.md's Nth block of code in this language.
readme_block() {
  awk -v fence="\`\`\`$1" -v wanted="$2" '
    /^```/ { is_inside = $0 == fence && ++seen == wanted; next }
    is_inside
  ' "$package/README.md"
}

# Releases the program on standard input, and expects it to print the argument.
expect_release() {
  cat >src/main.stet
  rm -rf out
  stet release
  printed=$(out/main)
  if [ "$printed" != "$1" ]; then
    printf 'expected:\n%s\nbut it printed:\n%s\n' "$1" "$printed" >&2
    exit 1
  fi
}

all_calls='record vote health take_out put_back replace add remove correct'

# Prints a program that makes a voter, and then these calls.
program_with() {
  echo 'import local/sensorvote'
  echo
  echo 'fn main() {'
  echo '  policy = sensorvote.Policy { quorum: 2, max_age: 5s, movement: 0.2 }'
  echo '  var voter = sensorvote.Voter.new(["a", "b", "c"], policy)'
  for call in "$@"; do
    case $call in
      record) echo '  voter.record("a", sensorvote.Reading { at: Moment.epoch(), value: 20, tolerance: 1 }, Clock.now())' ;;
      vote) echo '  _ = voter.vote(Clock.now())' ;;
      health) echo '  _ = voter.health("a")' ;;
      take_out) echo '  voter.take_out("a")' ;;
      put_back) echo '  voter.put_back("a") catch :not_out_of_service {}' ;;
      replace) echo '  voter.replace("b")' ;;
      add) echo '  voter.add("d")' ;;
      remove) echo '  voter.remove("c")' ;;
      correct) echo '  voter.correct("a", 0.5)' ;;
    esac
  done
  echo '  _ = voter'
  echo '  Console.print("done")'
  echo '}'
}
