# Notes

## Open questions
- **Is one unit of error worth the same in every study?** The spec doesn't say how a grid is scaled.
  The store never learns the scale, and compares errors as plain integers. A study that is scaled
  more finely therefore keeps its layers longer.
- **What is "the most bytes for the least added error"?** It's taken as a ratio: the next layer to go
  is the one that frees the most bytes for each unit that it adds to its grid's bound. The store
  doesn't search for the best set of layers, so the last drop may free more than was needed.
- **When does space run short?** When the grids' files would pass a capacity that the operator sets,
  or when the operator asks for space. A full disk drops nothing by itself.

## Rules that must always hold
1. With all its layers, my grid reads back exactly.
2. Otherwise no value is off by more than the stated bound, and the bound isn't overstated: some
   value of the grid is off by exactly that much.
3. No layer is dropped if that would break my study's required accuracy.
4. No layer is dropped while a finer layer of its grid remains.
5. I get the tolerance that I ask for, from only the layers that it needs, or else I'm refused.
6. Precision is only given up for space that is needed, and the cheapest goes first. A command
   that is refused drops nothing.
7. A crash or a failing disk leaves the store as it was before my command or after it, and a
   damaged file is reported and never read as numbers.
