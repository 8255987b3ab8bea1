# Notes

## Open questions
SPEC.md is a brief, and leaves these open. Each has the answer that the program uses.

- **Do the corners of an unusable view count as coverage?** They're counted in their cells, since
  every corner is, but apart from the others. They don't fill a cell, since they say nothing about
  the lens there.
- **Which cells are required?** All of them, unless the technician names some as optional.
- **How small an error passes?** Half a pixel (root mean square) in every view, unless the
  technician sets another limit.
- **When do views "face the same way"?** When no two boards are 10 degrees apart. Moving the board
  or spinning it in its own plane doesn't make a new direction.

## Rules that must always hold
1. I get no calibration from fewer than three usable views.
2. I get no calibration from views that all face the same way.
3. Each of my corners is counted in exactly one coverage cell, the one that it's in.
4. A camera never passes with an empty required cell, however small its error, and I'm told of
   each such cell.
5. A camera never passes while one of its usable views is over the error limit.
6. The lens that I'm given is the one that took my pictures, as nearly as their noise allows.
