#!/bin/sh
# README.md's first example can be released in a new program.
. test/caller.inc

readme_block stet 1 | expect_release '20.2 from left, middle
right: outvoted'
