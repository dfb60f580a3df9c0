# Notes

## Open questions
- **What is an input location?** The spec doesn't say what the input looks like. Here it's the input's name, a path in it and a range of bytes if the value is a text. An input that's read from a file's text has lines and columns too.
- **Is a value blamed on the input that chose it?** No. A default for a missing field is a constant, and traces to nothing. Nor does an item trace to the key that it was sorted or filtered by.

## Rules that must always hold
1. An error points at what I typed for that value, whatever it's called now and wherever it has moved.
2. Filtering or sorting a list never makes my item's error point at someone else's.
3. A joined value points at all of its parts, even one that I left empty.
4. A piece of a split text points at its own stretch, and at no other.
5. I'm never blamed for a constant that the program supplied, even in the middle of my text.
6. Reshaping never overwrites one of my fields unless the program says to.
