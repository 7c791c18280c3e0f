#!/bin/sh
# Builds the library, and runs its callers in C on a sample and on long streams.
set -e

stet build --lib c joiner.stet -o dist/c
compile() {
  cc -O2 -Wall -Wextra -Werror -iquote dist/c -iquote hosts/c "$1" dist/c/libjoiner.a -pthread -o "$2"
}

compile hosts/c/gateway.c dist/gateway
dist/gateway < hosts/c/sample.txt > dist/sample.out
diff -u test/sample.expected dist/sample.out

for line in 'soon ann 00 0 00' '1 ann 00 2 00' '1 ann 00 0 0' '1 ann 00 0' \
    '1 ann 00 0 00 1s' '1 ann 00 0 00 9223372036854775808' '1 ann 00 0 00 1 1'; do
  status=0
  said=$(echo "$line" | dist/gateway 2>&1) || status=$?
  [ "$status $said" = "1 line 1 isn't a part" ] || { echo "for '$line': $status $said"; exit 1; }
done

compile hosts/c/load.c dist/load
dist/load

compile hosts/c/backlog.c dist/backlog
dist/backlog
