// Everyone who flies. Weight is all that the rules know of a squirrel.
import json { Json }

pub table Squirrel | title: Str   | grams: Int {
  you              | "You"        | 140
  pip              | "Pip"        | 85
  bramble          | "Bramble"    | 210
  tansy            | "Tansy"      | 115
  conker           | "Conker"     | 180
  wisp             | "Wisp"       | 95
  sorrel           | "Old Sorrel" | 155
}

pub Squirrel is Json
