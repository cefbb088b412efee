
83314529 4754 17 2 2460
