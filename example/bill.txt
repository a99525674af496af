# Clean Water Bill, an extract
p3 l11 An owner who releases "trade waste" shall
p3 l12 give notice within thirty days of the
p3 l13 discharge to the river board.

p4 l1 The Minister may
p4 l2 extend the time
p4 l6 for giving notice, in any one case, by order.
