#!/bin/sh
# A confirmation or an answer that can't be printed gets its own exit code, and the batch stands.
set -eu
. "$(dirname "$0")/helpers.sh"

expect_exit_code 0 book init > /dev/full
expect_exit_code 3 book add whales 41 > /dev/full
expect_error 'saved generation 1,'
expect_exit_code 101 book lookup whales > /dev/full
expect_exit_code 101 book list > /dev/full

expect_output '41\n' book lookup whales
expect_output 'generation 2\n' book add whales 42
