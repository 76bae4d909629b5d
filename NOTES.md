# Notes

## Open questions
- **Is the triangle's size its side or its height?** It's taken as the side of the finished
  triangle, without the seam allowance. The triangle is equilateral, so a block is a hexagon.
- **Is "variety" within a rosette, or among the blocks?** Both are scored.
- **Where in the repeat does the cloth begin?** The spec doesn't say, so the repeat is described
  from the top left corner of the usable cloth.

## Rules that must always hold
1. Every block has exactly six cuts.
2. A block's six cuts come from the same position in the repeat, so they show the same picture.
3. No cut is mirrored.
4. Every cut has its whole seam allowance, on all three sides.
5. No two cuts overlap, and none runs off the cloth.
6. A rosette is dropped if the remaining cloth can't supply all six cuts, and then it uses no cloth.
7. The gallery shows what the cuts on the map make when they're sewn.
