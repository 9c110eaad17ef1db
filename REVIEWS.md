# Reviews

## 2027-01-07
I surveyed graphs whose truth is known, with 20 seeds at each of several budgets: hubs, random links, clusters, grids, long tails and separate parts, with 1 to 200 starts and 8 to 10,000 walkers. I also tried README.md's example, odd Text nodes, unlimited options and 200,000 starts, and read the claims against README.md. I found no fault in the requests, the endings, the one-way links or an exact size. The claims permit any value for a share or an estimated size, and all four bugs were there.

### Bugs, worst first, all fixed
1. **Separate parts got wildly wrong shares.** With six starts in 19,000 nodes and one in each of two islands of 500, the islands got 99%, not 5%. A large part with a lone walker counted only for the nodes that it had seen.
2. **A small part released the size of the whole.** Four starts in 500 nodes and four in 50,000 gave 2,689 after 600 lookups. It should have been withheld.
3. **Many walkers released a size too soon.** With `min_walkers: 1000` and 300 lookups, a well-mixed graph of 10,000 nodes was said to have 300.
4. **`with_links` could round to more than 1,** as it did in about half of all surveys.

### For the owner to decide
The owner has since settled all of these but the error bars, and NOTES.md has the rules.

- **Should one start ever give an estimated size?** It does now. On 100,000 nodes in clusters of 200, it gave about 400 after 300 lookups. On a grid of 250,000 it gave about 3,000 after 1,000, and an endless line gets a finite size. README.md warns of it. Withholding those would also withhold the right answers that one start gives in a well-mixed graph.
- **Should the size wait for more than 30 starts all to be joined?** Fifty starts in 1,000 nodes and fifty in 500,000 still give about 6,000, until the small part stands alone. See NOTES.md.
- **Should one stray start hold back the size?** It does now, until its part is explored, since a lone walker has no repeats. Fix 2 makes that so from the beginning: seven starts in 100,000 nodes and one in 2,000 used to get a fair size for a while. The alternative is a new kind of size, "at least about n".
- **Should a walker give up on a node whose links nearly all run one way?** It doesn't now. One of eight starts listed 100,000 nodes, of which one listed it back. After 1,000 lookups, most surveys gave it 100% of the shares. A limit would save the budget, but could leave reachable nodes unseen.
- **Should there be error bars?** From eight starts, a grid of 250,000 was once given as 3.8 million. Nothing in a report tells such a size from a good one.
- **Should `min_walkers` have a top?** `Int.max_value()` panics in `Survey.new`, though it means "no limit" for the budget and the steps.
