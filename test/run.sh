#!/bin/sh
# Takes the built program, $PROGRAM, through a small inquiry. It runs in an empty folder.
set -eu

mkdir -p inquiry/exhibits
printf 'Statement\n\fI am Jane\nCitizen.\n' > inquiry/exhibits/1-jane-citizen.txt
printf 'recipient 1\nname: Website\naudience: public\n' > inquiry/recipients.txt
printf 'installment 1\nto: public\nexhibits: 1\n' > inquiry/installments.txt
: > inquiry/orders.txt

"$PROGRAM" plan inquiry > out
grep -qF 'exhibit 1: release pages 1-2 (version 1)' out
