#!/bin/sh
# A program can be proved and released whichever of the package's calls it uses. Each choice has it
# prove a different part of the package. This takes some minutes, so the gate doesn't run it. Run it
# from the package's folder, after changing a claim or a proof.
. test/caller.inc

# A plain `stet prove` gives up sooner than a release, so it gets no help from an earlier search.
expect_proof_and_release() {
  cat >"$work/main.stet"
  cp "$work/main.stet" src/main.stet
  rm -rf proofs
  stet prove --fresh
  expect_release "$1" <"$work/main.stet"
}

readme_block stet 1 | expect_proof_and_release "$(readme_block text 1)"
readme_block stet 2 | expect_proof_and_release "$(readme_block text 2)"

for choice in "$all_calls" '' $all_calls; do
  echo "With new $choice:"
  program_with $choice | expect_proof_and_release done
done
