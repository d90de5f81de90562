#!/bin/sh
# Takes the built program, $PROGRAM, through a small inquiry. It runs in an empty folder.
set -eu

mkdir -p inquiry/exhibits
printf 'Statement\n\fI am Jane\nCitizen.\n' > inquiry/exhibits/1-jane-citizen.txt
printf 'recipient 1\nname: Website\naudience: public\n' > inquiry/recipients.txt
printf 'installment 1\nto: public\nexhibits: 1\n' > inquiry/installments.txt
: > inquiry/orders.txt

"$PROGRAM" plan inquiry > out
grep -qF 'exhibit 1: release pages 1-2 (version 1)' out
test ! -e inquiry/bundles

"$PROGRAM" release inquiry > out
grep -qF 'I am Jane' inquiry/bundles/0001/recipient-1/exhibit-1.txt

printf 'order 1\nhide from: public\nphrase: Jane Citizen\n' > inquiry/orders.txt
"$PROGRAM" release inquiry > out
parcel=inquiry/bundles/0002/recipient-1
grep -qF 'Exhibit 1, page 2 from bundle 1' $parcel/recall-notice.txt
grep -qF 'I am █████' $parcel/exhibit-1-replacement-pages.txt
if { ls $parcel; cat $parcel/* inquiry/register.json; } | grep -iE 'jane|citizen'; then exit 1; fi

"$PROGRAM" release inquiry > out
test "$(ls -A inquiry/bundles | tr '\n' ' ')" = '0001 0002 '
