// Prices a piece from its three JSON files. README.md shows this, and a test keeps the two alike.

import fairprice { Collective, Piece, Quote, Weaver }
import io
import json { Json }

fn load<T: Json + Owned>(path: Path) -> T {
  json.decode_strict<T>(io.read(path))  // json.decode would skip a misspelled field.
}

fn main() {
  piece = load<Piece>("huipil-layout.json")
  weaver = load<Weaver>("weaver.json")
  collective = load<Collective>("collective.json")
  Console.print("Her wage is {Quote.new(piece, weaver, collective).prices.wage}.")
}
