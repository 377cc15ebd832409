#!/bin/sh
# A program that uses all ten calls can be released. slow/every_call.sh tries them one at a time.
. test/caller.inc

program_with $all_calls | expect_release done
