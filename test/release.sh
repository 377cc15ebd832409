#!/bin/sh
# README.md's first example can be released in a new program, and prints what README.md shows.
. test/caller.inc

readme_block stet 1 | expect_release "$(readme_block text 1)"
