# Notes

## Open questions about the spec
- **What does a walker do at a one-way link?** The spec only says to report it. Here the walker stays where it is and the walk goes on, so "the reachable part" is what two-way links join to the starting nodes.
- **Does a one-way link add to a node's link count?** Here it does, for the node that lists it. Leaving it out would take a lookup of every neighbor.
- **How many repeat encounters are enough?** Here, 30 different nodes that were each visited by walkers from different starts, or by different walkers if there's just one start. The caller can change the number.
- **Is the size withheld when every reachable node has been looked up?** Here it isn't, however few the repeats were. It's then a count and not an estimate, and is marked as exact.

## Rules that must always hold
1. I'm never asked for the same node twice.
2. I'm never asked for more lookups than my budget.
3. I'm told of every link that my answers show to run only one way, and of no other.
4. Walkers cross only two-way links, so a node that they can't reach never counts in my results.
5. A well-linked node counts for no more than any other.
6. I get no size estimate until there have been enough repeat encounters.
7. The survey ends, whatever the graph and the random numbers are.
