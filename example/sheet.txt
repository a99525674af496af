# Clean Water Bill, committee stage
A1 p3 l12 w4 strike "thirty days" insert "sixty days"
A2 to A1 p3 l12 w1 strike "sixty" insert "ninety"
A3 p3 l12 w4 strike "thirty days" insert "ninety days"
A4 p3 l12 w4 strike "thirty days" insert "one year"
A5 p4 l1 w1 thru p4 l6 w9 strike "The Minister ... by order."
A6 p4 l1 w2 after "Minister" insert "or an inspector"
A7 to A6 p4 l1 w3 after "inspector" insert "of rivers"
