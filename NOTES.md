# Notes

## Open questions about the spec
None.

## Rules that must always hold
1. I'm never asked for the same node twice.
2. I'm never asked for more lookups than my budget, however I change it.
3. I'm told of every link that my answers show to run only one way, and of no other.
4. Walkers cross only two-way links, so a node that they can't reach never counts in my results.
5. A well-linked node counts for no more than any other, even if a few of its links are dead.
6. I get no size estimate until there have been enough repeat encounters.
7. The survey ends, whatever the graph and the random numbers are.
8. A size that's called exact is the number of reachable nodes, with none left unseen.
9. The survey never stops without a reason, and the reason that I'm given is true.
10. One node's one-way links never keep the other walkers from walking, however many it has.
11. I get no estimated size while any region's starts aren't all known to be joined, whatever the starts and options.
12. A range always contains its estimate. It never claims certainty about a graph that isn't explored, unless it's for a span of link counts that's empty or takes in every count.
13. Ranges cost no lookups and no random numbers, and asking for them never changes the survey.
14. A caution is listed just when it's true, unless the report has no shares or the graph is explored. Then there are none.
15. Changing the budget loses nothing that the survey has learned.
16. The change itself costs no lookups and no random numbers, and moves no estimate or range.
17. Buying lookups in stages costs me no accuracy, and little time.

## Other rules that a user would notice
- A start, a neighbor or a trait that's given twice counts once, and a node's link to itself is ignored.
- The starts are looked up first, in the order given. One that doesn't exist counts as a node with no links.
- A request counts against the budget when it's made, whether or not it's answered.
- The budget may be changed at any time. The new one is a total, and the limit on steps follows it. A refused budget changes nothing, and nor does the one that the survey already has.
- A new budget that's too small for the starts is refused as it is for a new survey. One that covers the starts, but not the lookups so far, is refused as already spent. One that allows fewer steps than were taken is accepted, and the survey walks no further.
- A survey that ended at its budget or its limit on steps has no ending from the moment that a new budget leaves it both lookups and steps. Otherwise its ending is the first reason that's true of the new budget. One that ended as explored stays so.
- A new budget never ends a survey by itself: the next call for a request does. An awaited request is still awaited, and its answer finishes the step that it was for, even past a lowered limit.
- The same random numbers give the same requests, ending and final report as if the last budget had been given at the outset, unless more steps were taken than it allows.
- A walker stays put at a one-way link, and the link counts for the node that lists it. So "the reachable part" is what two-way links join to the starts.
- A node is stuck once the one-way links tried there in a row, times its link count, come to 2,500, and until a walker leaves it. But it isn't while walkers have left it at least four times for every seven one-way links that were ever tried there.
- A node is a trap from when it's stuck until walkers have left it that often. The caution stays even then.
- Each one-way link that's tried at a stuck node holds all stuck nodes for 40 more steps, or 4 if it took no lookup. No walker steps onto a held node, and one that stays on it rests. A resting walker gets turns as if it had one link, and spends a step on waking before it tries another.
- A start that's a trap counts as just one node in the shares, and visits to it aren't counted. Any other trap counts as at least one. Like every visited node, it may also stand for unseen ones.
- The more often a start's walkers visit a node and its neighbors, the less say each of those visits has in an estimated size. So two walkers' stays in one dense family count as about one meeting.
- While any node is a trap, nodes with more than 20 links have less say in an estimated size.
- The first tenth of each walker's trail isn't counted, or the first half where all of a region's walkers share one start.
- A repeat encounter is a node that was visited by walkers from different starts. By default a size needs 30 of them. One start may give an estimated size.
- A region is a part of the graph that's measured by itself: one that's fully explored, one with 30 repeat encounters for each of its walkers, or all the rest together.
- Repeats are counted within each region, so a region with one start counts them between that start's walkers. The size is withheld if any unfinished region has too few, and `repeats` is the lowest count.
- Until a region's starts are all known to be joined, its repeats count as 0.
- A stray start holds back the size until it's joined to the rest, or its part is a region of its own.
- Where each start has several walkers, a region's repeats count as 0 until there's one for each of its walkers.
- An estimated size is never less than the number of nodes that are known to be reachable.
- While "all the rest" has too few repeats, it's weighed against the other regions by a rough size. Walkers that come back over their own ground add only as many nodes to it as that suggests. The shares stop using the rough size once `min_repeats` of its starts have joined others, and it has had that many encounters.
- An explored graph has an exact size, however few the repeats.
- Once nothing is left to explore, the survey ends without spending the rest of its budget, and the shares are exact.
- A start that's still to be looked up counts as a group of its own.
- The nodes known are the looked-up nodes that the answers show to be reachable, with the starts that have been answered. The count never falls, and equals an exact size.
- From four or more starts drawn at random, a range should hold the truth in about 95 surveys of 100. No rate is promised while "not joined" is listed, unless the starts really lie in one connected part. Where regions are weighed by their sizes, the shares' ranges include the doubt about those sizes.
- A share's range stays within 0 to 1, the mean's never goes below 0, and the size's never goes below the nodes known.
- Once the graph is explored, each range is just the exact value. A report without shares has no ranges, and a withheld size has none.
- The size's range has no high end just when an unfinished region has fewer than four starts.
- The cautions come once each, in this order: an unfinished region has fewer than four starts, an unfinished region's starts aren't all known to be joined, the survey ended at its limit on steps, and a node has been stuck.
- A span of link counts is empty if its low end is above its high end. It takes in every count if it runs from 0 or less and has no top.
- A region with few starts, starts that aren't joined or too few repeats may be of any size, as far as the shares' ranges go. But if the survey has four or more starts and the region seems smaller than the rest together, it's taken to be no larger than its part of the starts allows, or than its repeats do, up to ten times its estimate.
- Where trails are short, a share's or the mean's range also reaches as far as the steps that were dropped from them would move it.
- An index among the starts can make every share's range far wider as lookups are added.
- Only the limit on steps bounds a survey's time and memory, even on a small graph.
- The mean's range doesn't allow for one unseen node with very many links, and no caution says so.
