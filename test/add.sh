#!/bin/sh
# Adds the library to a new project, as a user would, and prices the example piece from there.
set -eu

library=$(cd "$(dirname "$0")/.." && pwd)
work=$(mktemp -d)
trap 'rm -rf "$work"' EXIT

stet new "$work/shop" tool empty
cd "$work/shop"
stet add "$library" weavers/fairprice

cp "$library"/examples/*.json src/
cat > src/main.stet <<'END'
import json
import weavers/fairprice { Collective, Piece, Quote, Weaver }

const huipil: [u8] = embed "huipil.json"
const her_speeds: [u8] = embed "weaver.json"
const its_terms: [u8] = embed "collective.json"

fn main() {
  piece = json.decode_strict<Piece>(huipil)
  weaver = json.decode_strict<Weaver>(her_speeds)
  collective = json.decode_strict<Collective>(its_terms)
  sale = Quote.new(piece, weaver, collective).prices.sell(:retail, 20)
  Console.print("She gets {sale.weaver} of {sale.price}.")
}
END

[ "$(stet run)" = "She gets 2468.07 of 2878.65." ]

# README.md's example of reading the files runs here too, with the line that it gives for package.stet.
cp "$library"/examples/*.json .
sed 's|^import fairprice|import weavers/fairprice|' "$library/examples/from_files.stet" > src/main.stet
grant=$(sed -n 's/^    \(may read .*\)/\1/p' "$library/README.md")
awk -v grant="$grant" '{ print } $0 == "limits src/main.stet" { print "  " grant }' package.stet > granted
mv granted package.stet
[ "$(stet run)" = "Her wage is 1655.78." ]
