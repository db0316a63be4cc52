# Notes

## Open questions about the spec
- Who states the tolerance? It isn't among the things that the user gives, so the package states it: a trillionth of the box's longest side.
- When have the grains "stopped gaining"? Here it's when they hardly move between collisions, or when the largest grain spans the box. The gain in density alone would mistake slow growth for a jam.
- Which grains are "free to rattle"? Here it's those that their near contacts don't hem in, not counting contacts with other loose grains. A group that can only move together isn't found.

## Rules that must always hold
1. Every grain that I asked for is there exactly once, in the order that I gave, and the sizes keep their ratios.
2. No two grains overlap by more than the stated tolerance, even across a wrapped edge, and none pokes through a solid wall.
3. The outcome is true. "Reached the target" means that the density is at least my target, and I'm never charged more collisions than my budget.
4. The density is the fraction of the box that the returned grains fill.
5. Every near contact is listed once, and nothing else is.
6. A grain that's called loose can move, and the others hold each other in place.
7. The same request with the same random numbers gives the same packing.
