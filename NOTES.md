# Notes
README.md explains the terms, and gives the rules that aren't here.

## Rules that must always hold
1. I'm never asked for the same node twice.
2. I'm never asked for more lookups than my budget, however I change it.
3. I'm told of every link that my answers show to run only one way, and of no other.
4. Walkers cross only two-way links, so a node that they can't reach never counts in my results.
5. A well-linked node counts for no more than any other, even if a few of its links are dead.
6. I get no estimated size until there have been enough repeat encounters, and each region's starts are all known to be joined, whatever the starts and options.
7. A size that's called exact is the number of reachable nodes, with none left unseen.
8. The survey ends, whatever the graph and the random numbers are, and it always gives me a true reason.
9. One node's one-way links never keep the other walkers from walking, however many it has.
10. A range always contains its estimate. It never claims certainty about a graph that isn't explored, unless it's for a span of link counts that's empty or takes in every count.
11. Ranges cost no lookups and no random numbers, and asking for them never changes the survey.
12. A caution is listed just when it's true, unless the report has no shares or the graph is explored. Then there are none.
13. Changing the budget loses nothing that the survey has learned, costs no lookups or random numbers, and moves no estimate or range. Buying lookups in stages costs me no accuracy, and little time.

## Other rules that a user would notice

### Requests and steps
- There may be any number of starts. They're looked up first, in the order given.
- A start, a neighbor or a trait that's given twice counts once, and a node's link to itself is ignored.
- A walker stays put at a one-way link, and the link counts for the node that lists it.
- An answer finishes the step that its request was for, even past a limit that has since been lowered.

### Nodes with many one-way links
- A node is *stuck* once the one-way links tried there in a row, times its link count, come to 2,500, and until a walker leaves it. But it isn't while walkers have left it at least four times for every seven one-way links that were ever tried there.
- Each one-way link that's tried at a stuck node *holds* all stuck nodes for 40 more steps, or 4 if it took no lookup. No walker steps onto a held node, and one that stays on it rests. A resting walker gets turns as if it had one link, and spends a step on waking before it tries another.
- A node is a *trap* from when it's stuck until walkers have left it four times for every seven one-way links tried there. It's then weighed like any other, unless it gets stuck again.
- A start that's a trap counts as just one node in the shares, and visits to it aren't counted. Any other trap counts as at least one. Like every visited node, it may also stand for unseen ones.
- While any node is a trap, nodes with more than 20 links have less say in an estimated size.

### Regions and the size
- The first tenth of each walker's trail isn't counted, or the first half where all of a region's walkers share one start.
- An unfinished part becomes a region of its own at 30 repeat encounters for each of its walkers. Regions count in the shares by their sizes.
- Repeats are counted within each region. One that has a single start counts them between that start's walkers, so one start can give a size. `repeats` is the lowest count of any unfinished region, or 0 if there's none.
- The region of all the other parts has 0 repeats until its starts are all known to be joined, so one stray start can hold back the size. Where each start has several walkers, it also has 0 until there's one for each of its walkers.
- While that region has too few repeats, it's weighed by a rough size, to which its parts add by their walkers' visits. Walkers that come back over their own ground add only as many nodes as that suggests. The shares stop using the rough size once `min_repeats` of its starts have joined others, and it has had that many encounters.
- The more often a start's walkers visit a node and its neighbors, the less say each of those visits has in an estimated size. So two walkers' stays in one dense family count as about one meeting.

### Ranges
- A span of link counts is empty if its low end is above its high end. It takes in every count if it runs from 0 or less and has no top.
- The shares' ranges include the doubt about the regions' sizes. For them, a region with few starts, starts that aren't joined or too few repeats may be of any size. But if the survey has four or more starts and the region seems smaller than the rest together, it's taken to be no larger than its part of the starts allows, or than its repeats do, up to ten times its estimate.
- Where trails are short, a share's or the mean's range also reaches as far as the steps that weren't counted would move it.
