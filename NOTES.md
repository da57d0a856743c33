# Notes

## Open questions about the spec
- **Whose pegs may be shifted, and how far?** The spec says "your own pegs" of a pull, but just "an inner peg" of a shift. So a shift takes an inner peg of either color to any free hole inside the band.
- **Is a hole under the band "inside" it?** Taken as no: a shifted peg may not touch the band.
- **What if the band touches none of your pegs?** You may shift, or else pass. Nobody who can pull may pass.
- **When does the game end?** When the band encloses no area. The higher score wins, and equal scores draw.

## Rules that must always hold
1. The band is the convex hull of the pegs that remain.
2. I can pull any peg of mine that the band touches, even along a straight stretch, and no other peg.
3. A pull scores exactly the area that the band sweeps, so both scores plus the area still enclosed equal the starting area.
4. A shift costs one of my shifts, and moves one inner peg to a free hole inside the band.
5. A move that's refused costs me nothing, and every game can be played to its end.
6. The prize that the diagram shows is the prize that I get.
7. The computer plays by the same rules as I do.
