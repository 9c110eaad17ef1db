# Reviews

## 2027-01-07
I surveyed graphs whose truth is known, with 20 seeds at each of several budgets: hubs, random links, clusters, grids, long tails and separate parts, with 1 to 200 starts and 8 to 10,000 walkers. I also tried README.md's example, odd Text nodes, unlimited options and 200,000 starts, and read the claims against README.md. I found no fault in the requests, the endings, the one-way links or an exact size. The claims permit any value for a share or an estimated size, and all four bugs were there.

### Bugs, worst first, all fixed
1. **Separate parts got wildly wrong shares.** With six starts in 19,000 nodes and one in each of two islands of 500, the islands got 99%, not 5%. A large part with a lone walker counted only for the nodes that it had seen.
2. **A small part released the size of the whole.** Four starts in 500 nodes and four in 50,000 gave 2,689 after 600 lookups. It should have been withheld.
3. **Many walkers released a size too soon.** With `min_walkers: 1000` and 300 lookups, a well-mixed graph of 10,000 nodes was said to have 300.
4. **`with_links` could round to more than 1,** as it did in about half of all surveys.

### For the owner to decide
The owner has since settled all of these but the error bars, and NOTES.md has the rules.

- **Should one start ever give an estimated size?** It does now. On 100,000 nodes in clusters of 200, it gave about 400 after 300 lookups. On a grid of 250,000 it gave about 3,000 after 1,000, and an endless line gets a finite size. README.md warns of it. Withholding those would also withhold the right answers that one start gives in a well-mixed graph.
- **Should the size wait for more than 30 starts all to be joined?** Fifty starts in 1,000 nodes and fifty in 500,000 still give about 6,000, until the small part stands alone. See NOTES.md.
- **Should one stray start hold back the size?** It does now, until its part is explored, since a lone walker has no repeats. Fix 2 makes that so from the beginning: seven starts in 100,000 nodes and one in 2,000 used to get a fair size for a while. The alternative is a new kind of size, "at least about n".
- **Should a walker give up on a node whose links nearly all run one way?** It doesn't now. One of eight starts listed 100,000 nodes, of which one listed it back. After 1,000 lookups, most surveys gave it 100% of the shares. A limit would save the budget, but could leave reachable nodes unseen.
- **Should there be error bars?** From eight starts, a grid of 250,000 was once given as 3.8 million. Nothing in a report tells such a size from a good one.
- **Should `min_walkers` have a top?** `Int.max_value()` panics in `Survey.new`, though it means "no limit" for the budget and the steps.

## 2027-01-08
I raised and lowered budgets at random in 30,000 small surveys, with separate parts, dead links, awaited requests and varied options. No change moved an estimate or a range, and no range missed its estimate. All 23,265 that kept within their last limit on steps matched a survey with that budget from the outset. I also timed stages on grids, trees, chains and an index, ran the loop of README.md's staged example, and checked the ranges on catalogs with dense families or with category pages.

The catalogs below are TICKET.md's, and the options are the defaults.

### Bugs, worst first, both fixed
1. **A few dense families make the size far too large, and its whole range lies above the truth, with no caution.**
   - *Input:* A catalog of n products has extra nodes n + j, with j counting from 0. Those come in families of consecutive numbers, whose members all list each other. Where j is a multiple of 10, node n + j and product 10j list each other too. Lists give the catalog or the family first, in order. With `rng = random.new(seed)`, draw eight starts by `rng.below(all nodes)`, and then walk with the same `rng`.
   - *Right answer:* n plus the extra nodes, as an unlimited budget finds. NOTES.md says that from such starts, the range should hold about 95 times in 100. README.md allows that a size among clusters may be ten times too large, but doesn't list this among the places where a range misleads.
   - *What it did:* In the table's third row, seed 8 gave **5,705,470 for 105,003,** with a range from 2,092,450 to 15,557,063, 198 repeats and one group. In the last row, seed 8 gave 2,605,187 for 11,007. Each row is for seeds 0 to 199, and none of these surveys had a caution.

   | n | Extra nodes | Budget | Range held, of 200 | Range wholly too high | Size over 10 times the truth |
   |-|-|-|-|-|-|
   | 100,003 | 5,000, in families of 20 | 10,000 | 107 | 92 | 0 |
   | 100,003 | 5,000, in families of 50 | 10,000 | 84 | 115 | 23 |
   | 100,003 | 5,000, in families of 100 | 10,000 | 123 | 74 | 68 |
   | 10,007 | 1,000, in families of 100 | 2,000 | 117 | 81 | 77 |

   Without the families, the larger catalog's range held 197 times. The third row's held 133 times from 16 starts, and 188 times with twice the budget.
2. **Small stages take minutes where one start is in a separate chain.**
   - *Input:* Beside a catalog, and not linked to it, pages -1 to -50,000 each list the pages next to them. The starts are 10, 3,000, 15,500, 28,200, 41,007, 57,313, 76,544 and -1, with `random.new(1)`. Begin with a budget of 8, and raise it each time the survey ends. Ask for no report until the last.
   - *Right answer:* About the time that the last budget takes when it's given at once, since the lookups and steps are the same. Stages on grids, trees and an index cost little or nothing extra.
   - *What it did:* With 100,003 products and a last budget of 200,000, it took 2.3 s at once, and **99 s in raises of 1.** With 500,009 and 600,000, it took 11 s at once, 54 s in raises of 100 and **6 minutes in raises of 10.** I stopped the raises of 1 after 10 minutes. Only the time was wrong.

### For the owner to decide
The owner has since settled all of these.

- **Should the staged example stop at any narrow range?** README.md warns that one can be narrow by luck, but for a trait that keeps to a few clusters, that's nearly the only way it stops early. For the last twentieth of README.md's clusters, from eight random starts, 260 of 400 surveys stopped at a narrow range, and **3 of those 260 held the truth.** All but 8 had a caution, which the example prints but doesn't wait out. For the catalog's last twentieth, the final range held in 80% of surveys, against 95% with a fixed budget of 8,000.
- **Should the mean's range allow for stuck hubs?** README.md says that ranges don't. But few dead links are needed. I added ten category pages to 50,021 products, each with 5,000 leaves, 500 links to products and 250 dead links. The mean's range held in 38 of 100 surveys after 2,000 lookups, and in 68 after 10,000, all with `:stuck`. Without the dead links it held in 92 and 95.
- **Should a start that doesn't exist count as a node?** It does, since it's answered like one with no links. The catalog of 101, with two such starts, is "exactly 103".
- **Should a budget be refused if more steps were taken than it allows?** This is NOTES.md's open question, and an exception to the ticket's promise. In the ticket's case 5, a budget lowered from 1,000 to 200 left 43 lookups made, where 200 from the outset makes 17. Nothing is lost.

## 2027-01-08, second review
I checked the ranges on graphs that the last review didn't list: home pages, shared menus, lists cut off at 100 links, heavy tails, small worlds, products that link only to categories, orphans and many separate parts. I used 8 to 2,000 starts, and also 1,000 walkers on eight starts.

I found no fault in the calls. In 3,000 small surveys, bad random numbers, calls out of turn, wrong or repeated answers, doubled lists and a report after every answer left the final report as it would have been. In their 308,000 reports, each range that I asked for contained its estimate, and had some width until the graph was explored. Every tenth report was saved as JSON, and came back the same. Huge Ints, Texts, tuples, lists and optionals as nodes all gave the same results.

The catalogs below are TICKET.md's. Unless I say otherwise, the options are the defaults and the seeds are 0 to 99. Starts are drawn by `rng.below` from `rng = random.new(seed)`, and the walk uses the same `rng`.

### Bugs, all fixed
1. **A home page with a few dead links counts as dozens of nodes, so the mean link count is several times too high, with a narrow range.**
   - *Input:* A catalog of n products has a home page, node n, which alone has the trait "home". Each product lists its four neighbors and then the home page. The home page lists every product in order, and then -1 to -d, which don't exist. Start from eight products.
   - *Right answer:* A mean of 6.01 (6.00 with no dead links), and a share of 1/(n + 1) for "home", as exploring the smaller catalog finds. NOTES.md's rule 5 says that a well-linked node counts for no more than any other, and README.md that such a node "counts as about one node". The `:stuck` caution and README.md warn only that its share may be *low*, so a user would take the mean to be too low as well.
   - *What it did:* In the table's second row, seed 2 looked up just four dead links. It gave **a mean of 56.7, with a range from 51.0 to 62.5,** and 51 times the true share for "home". Over that row, the median was 26 times the true share. The last review asked whether the mean's range should allow for stuck hubs, but here the estimate itself is wrong.

   | n | d | Budget | `min_walkers` | Mean, median | Mean, highest | Range held | Range wholly too high |
   |-|-|-|-|-|-|-|-|
   | 1,000,003 | 0 | 1,000 | 8 | 6.0 | 6.1 | 96 | 1 |
   | 1,000,003 | 10,000 | 1,000 | 8 | 30.8 | 79.4 | 6 | 94 |
   | 1,000,003 | 10,000 | 10,000 | 8 | 6.0 | 6.5 | 53 | 45 |
   | 100,003 | 1,000 | 1,000 | 8 | 8.4 | 13.4 | 7 | 93 |
   | 100,003 | 0 | 10,000 | 1,000 | 6.0 | 6.0 | 99 | 0 |
   | 100,003 | 1,000 | 10,000 | 1,000 | 15.1 | 15.1 | 0 | 100 |

### For the owner to decide
The owner has since settled the first of these, and NOTES.md has the rule.

- **Should ranges allow for starts that aren't joined?** README.md says that such parts count by their walkers, but doesn't list that among the places where a range misleads. Beside 100,003 products, I put 25,000 nodes in separate families of five. From 2,000 starts among all the nodes, and 10,000 lookups, the families got 0.12, where they're 0.02 of the reachable nodes. **The range never held,** though with 25,000 lookups it always did. With fifty separate catalogs of 1,009 in place of the families, eight starts and 1,000 lookups, they got 0.37 for 0.03, and it held 3 times. All had `:not_joined`, but so does the plain catalog at 1,000 lookups, where the ranges are good.
- **Should more lookups make every range far wider when an index is a start?** README.md says that ranges are wide while a region has few starts. I started from seven products and an index that lists all 100,003, of which one lists it back. The range for on sale was 0.07 wide after 1,000 lookups, but **0.47 wide after 10,000 or 30,000,** when every estimate was within 0.01 of the truth. The index's own share, for one node, then had a range as wide. By 80,000 lookups, the median range was narrow again (20 seeds).
- **Should a generous budget be able to take gigabytes on a small graph?** README.md gives 8 bytes for each step, and the ticket's case 6 uses the largest budget to mean "no limit". With a budget of 5 million, eight starts explored 100,003 products in 0.5 s and 47 MB. With a chain of 1,000 pages hung from product 0, seeds 0 to 2 took **101 s and 3.9 GB,** 51 s and 2.1 GB, and 6 s and 0.3 GB. Seed 0 spent its last 22 s in one call of `next`, after the last lookup. Only the limit on steps bounds this, and the largest budget lifts it.
- **Should README.md warn that one unseen node can put the mean outside its range?** When that index isn't a start, walkers seldom find it, but it takes the true mean from 4 to 5. From eight starts and 10,000 lookups, the mean's range was 0.005 wide and held once, and 99 reports had no caution. No survey could know better, but README.md's warning is about rare traits and link counts, and doesn't name the mean.
