import ./shorthand

const sample = """
  p1 l1 a b c
  p1 l2
  p1 l4 d e
  p3 l1 f g
  """

fn verdict(entry: Str) -> Text {
  complaints(shorthand.read_sheet("A {entry}"), Bill.read(sample)).first() else "fits"
}

test verdict {
  `p1 l1 w2 strike "b c"`                         => "fits"
  `p1 l1 w2 after "b c" insert "x"`               => "fits"
  `p1 l1 w3 thru p3 l1 w1 strike "c d e f"`       => "fits"
  `p1 l1 w3 thru p3 l1 w1 strike "c d"`           => "fits"
  `p1 l1 w3 thru p3 l1 w1 strike "... d … e f"`   => "fits"
  `to B p9 l9 w9 strike "x"`                      => "fits"
  `p1 l1 w1 strike "A"`                           => `A: the bill has "a" at p1 l1 w1`
  `p1 l1 w2 strike "b c x y"`                     => `A: the bill has "b c" at p1 l1 w2`
  `p1 l1 w3 thru p3 l1 w1 strike "c ... e"`       => `A: the bill has "c d e f" at p1 l1 w3`
  `p1 l1 w3 thru p3 l1 w1 strike "c d e f g"`     => `A: the bill has "c d e f" at p1 l1 w3`
  `p1 l1 w3 thru p3 l1 w1 strike "c . . . f"`     => `A: the bill has "c d e f" at p1 l1 w3`
  `p1 l1 w4 thru p1 l3 w1 strike "x"`             => "A: the bill has no p1 l1 w4"
  `p1 l1 w3 thru p1 l2 w1 strike "c"`             => "A: the bill has no p1 l2 w1"
  `p2 l1 w1 strike "f"`                           => "A: the bill has no p2 l1 w1"
  `p999999999 l999999999 w999999999 strike "f g"` => "A: the bill has no p999999999 l999999999 w999999999"
}

const repetitive = """
  p1 l1 a a a b
  p1 l2 c b c d
  p1 l3
  p1 l5 e
  p3 l1 f d
  """

fn suggestion(entry: Str) -> Text {
  complaints(shorthand.read_sheet("A {entry}"), Bill.read(repetitive))[0].cut(';').1 else ""
}

test suggestion {
  `p1 l1 w1 strike "d"`               => " try p1 l2 w4"
  `p3 l9 w9 strike "d"`               => " try p3 l1 w2"
  `p1 l1 w2 strike "a a a"`           => " try p1 l1 w1"
  `p1 l1 w1 strike "d e f"`           => " try p1 l2 w4 thru p3 l1 w1"
  `p1 l1 w1 after "b c" insert "x"`   => " try p1 l2 w2"
  `p1 l1 w1 strike "b c"`             => ""
  `p1 l1 w1 after "d e" insert "x"`   => ""
  `p1 l2 w1 strike "a a"`             => ""
  `p1 l1 w1 strike "f"`               => ""
  `p2 l1 w1 strike "f"`               => ""
  `p3 l1 w1 strike "e f"`             => ""
  `p3 l1 w1 strike "d x"`             => ""
  `p1 l1 w1 thru p1 l1 w1 strike "d"` => ""
}
