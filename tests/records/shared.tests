// Types and forms that several of the tests of records use.

import format
import json { Json }
import webform { Field, Form }

pub type Usd = Decimal(2)
pub type Quantity = Int where 1 <= it <= 99
pub type Email = Text where it.has('@'), "Enter an email address"

pub data Item is Json { quantity: Quantity, price: Usd }

// It has the same JSON as what it holds, but the package can't see the types inside.
pub data ByHand<T: Json + Owned> { inner: T }

pub ByHand<T: Json + Owned> is Json {
  fn put_to(self, edit out: json.Out, _: format.Levels) {
    out.put_json(text => json.encode_to(@inner, edit text))
  }

  fn get_from<I: format.Reader of json.In>(edit input: I, _: format.Levels) -> ByHand<T>? {
    ByHand { inner: try input.own(own => json.get<T>(edit own)) }
  }
}

pub data Sheet<T: Json + Owned> is Json { cells: List<T> }

pub fn sheet(take cell: Field, others: [Field] = []) -> Form {
  Form.new("f", [cell.repeated("Cells")] + others)
}

// Returns the pairs for a sheet that has these texts in its cells.
pub fn cells(texts: [Text]) -> List<(Text, Text)> {
  var pairs: List<(Text, Text)> = [("f.cells", "")]
  for at, text in texts { pairs.extend([("f.cells", "{at}"), ("f.cells.{at}", text)]) }
  pairs
}
