# graphwalk
A Stet package that estimates what a graph is like when it's too large to list, and can be explored only by asking for one node's neighbors. You give it starting nodes, a lookup budget and random numbers, and answer its requests. It gives you the share of nodes with each trait, the spread of link counts and the number of nodes, each with a 95% range, and says when not to trust them.

Add it with `stet add PATH/TO/THIS/FOLDER local/graphwalk`.

```stet
import local/graphwalk { Survey }
import random

// This stands in for your catalog. It has 10,007 products, each related to four others.
fn related(id: Int) -> List<Int> { [id + 1, id - 1, id * 2, id * 5004].map(n => n.floor_mod(10_007)) }

fn main() {
  var rng = random.new(1)
  var survey = Survey<Int>.new([10, 3000, 5500, 8200], budget: 4000)
  while survey.next(n => rng.below(n)) is some(id) {
    survey.answer(id, related(id), traits: if id % 4 == 0 { ["on sale"] } else { [] })
  }

  report = survey.report()
  for caution in report.cautions { Console.print(caution.sentence()) }

  if report.shares is some(shares) and report.ranges is some(ranges) {
    range = ranges.of_trait("on sale")
    Console.print("on sale: {shares.of_trait("on sale").to_fixed(2)}")
    Console.print("  from {range.low.to_fixed(2)} to {range.high.to_fixed(2)}")
    Console.print("links per product: {shares.mean_links().to_fixed(1)}")
  }

  Console.print(match report.size {
    :exact(count) => "exactly {count} products"
    :estimated(count) => "about {count.to_fixed(0)} products"
    :withheld => "at least {report.nodes_known} products"
  })

  if report.ranges?.size is some(range) {
    top = range.high.map(high => "to {high.to_fixed(0)}") else "up"
    Console.print("  from {range.low.to_fixed(0)} {top}")
  }

  for link in report.one_way_links { Console.print("{link.from} lists {link.to}, but not back") }
}
```
It prints:
```text
on sale: 0.24
  from 0.22 to 0.27
links per product: 4.0
about 10159 products
  from 8001 to 12898
```

demo/main.stet surveys a catalog with hubs, and prints the estimates, ranges and cautions beside the truth. Build it with `stet build demo/main.stet -o tmp/demo`.

## Adding lookups in stages
`set_budget` sets a new total at any time, and the limit on steps follows it. This doubles the budget until a range is narrow enough and there's no caution, or a ceiling is reached. An explored graph has no cautions and its ranges have no width, so it stops then too.

```stet
import local/graphwalk { Survey }
import random

fn related(id: Int) -> List<Int> { [id + 1, id - 1, id * 2, id * 5004].map(n => n.floor_mod(10_007)) }

fn main() {
  ceiling = 8000
  var rng = random.new(1)
  var survey = Survey<Int>.new([10, 3000, 5500, 8200], budget: 500)
  loop {
    while survey.next(n => rng.below(n)) is some(id) {
      survey.answer(id, related(id), traits: if id % 4 == 0 { ["on sale"] } else { [] })
    }

    report = survey.report()
    on_sale = report.ranges?.of_trait("on sale")
    is_narrow = on_sale is some(range) and range.high - range.low <= 0.05

    // Under a caution, a range may be narrow only because the walkers haven't yet met the trait.
    if (is_narrow and report.cautions.is_empty()) or survey.budget >= ceiling { break }
    survey.set_budget(min(2 * survey.budget, ceiling))
  }

  Console.print("stopped after {survey.lookups()} lookups")
  for caution in survey.report().cautions { Console.print(caution.sentence()) }
}
```
It prints:
```text
stopped after 2000 lookups
```

- **Stages cost no accuracy, and little time,** however small they are, though each `report()` reads all that's been learned. The same random numbers give the same requests and final report as if the last budget had been given at the outset. But a range can be narrow by luck, and the more often you look, the likelier you are to stop at such a one. The rates below are for budgets that were fixed beforehand.
- **Don't stop for a narrow range while there's a caution.** A trait that keeps to a few clusters has a narrow range from 0 until a walker comes upon it, and the starts are seldom joined by then. For the last twentieth of the clusters below, from eight starts, this loop's last range held in 342 surveys of 400. Without waiting for the cautions to go, it holds in under half.
- **A survey that ended at either limit goes on** if the new budget leaves it both lookups and steps. Its ending is cleared at once, along with any `:step_limit` caution. One that's explored stays so, and a request that awaits its answer still does.
- **The budget can't go below `lookups()`,** which counts an awaited request. To allow no more, call `survey.set_budget(survey.lookups())`.
- **Steps aren't taken back.** If a lower budget allows fewer than were taken, the survey keeps them and walks no further. It has then gone further than one that had that budget from the outset.

## Calls
A node can be any type that can be a Map's key, such as Int or Text. A trait is a Text.

| Call | What it does |
|-|-|
| `Survey<Node>.new(starts, budget, options)` | Makes a survey. It fails if there are no starts, or if the budget doesn't cover looking them up. |
| `next(random_below)` | Returns the next node to look up, or none at the end. It fails if the last request is unanswered, or a random number is out of range. |
| `answer(node, neighbors, traits)` | Answers that request. For a node that doesn't exist, give no neighbors. |
| `pending()` | Returns the unanswered request. If your lookup fails, the survey waits, and loses nothing. |
| `set_budget(budget)`, `budget` | Sets a new total of lookups, and gives the current one. It fails with `Problem.budget_too_small(least)` if that doesn't cover the starts, or else with `AlreadySpent { lookups }` if it doesn't cover the lookups so far. |
| `lookups()`, `ending` | How many requests were made, and why they stopped: `:explored`, `:budget_spent` or `:step_limit`. |
| `report()` | Returns the results so far. |

| In a report | What it is |
|-|-|
| `shares` | `traits` and `link_counts`, with `of_trait(name)`, `with_links(low, high)` and `mean_links()`. It's none until there's something to go on. |
| `size` | `:exact(n)` if every reachable node and all of their neighbors were looked up, or else `:estimated(n)` or `:withheld`. |
| `ranges` | A 95% range for each estimate. `of_trait(name)`, `with_links(low, high)` and `mean_links()` each give a `low` and a `high`. `size` is none if the size is withheld, and its `high` is none under `:few_starts`. `ranges` is none just when `shares` is. |
| `nodes_known` | How many looked-up nodes your answers show to be reachable. It never falls, and you have it even while the size is withheld. |
| `repeats` | The repeat encounters that count toward the size. It can fall as the survey goes on, and a size that was given can be withheld again. |
| `groups` | How many groups the starts are in. It's 1 once they're all known to be joined. |
| `one_way_links` | Each link between two looked-up nodes that only one of them lists. |
| `cautions` | The reasons not to trust the report. There are none if it has no shares, or if the size is exact. |

Each caution that's true is listed once, in this order. Its `sentence()` says what you can do. A *region* is a part of the graph that's measured by itself, as described below.

| Caution | When it's listed | What to do |
|-|-|-|
| `:few_starts` | An unfinished region has fewer than four starts. | Give more starts, drawn at random. |
| `:not_joined` | An unfinished region's starts aren't all known to be joined. Small separate parts may count for far too much, and the ranges don't allow for it. | Allow more lookups, or give fewer starts if you gave many. |
| `:step_limit` | The survey ended at its limit on steps. | Raise the budget or `steps_per_lookup`, or give starts that lie farther apart. |
| `:stuck` | A node has been stuck on one-way links. The share of such nodes and the mean link count may be too low or too high, and outside their ranges. | Allow more lookups, or leave dead links out of your answers. |

| Option | Default | What it sets |
|-|-|-|
| `min_walkers` | 8 | The least number of walkers, from 2 to 1,000,000. Every start gets the same number, and there may be any number of starts. Walkers that share a start need a repeat encounter each, so a crowd delays the size. |
| `min_repeats` | 30 | How many repeat encounters a size estimate needs. |
| `steps_per_lookup` | 100 | The limit on steps, as a multiple of the budget. A step to a node that was already looked up costs no lookup, but does take 8 bytes. |

## How it works, and how far to trust it
The walkers use frontier sampling, which visits a node in proportion to its link count, so each visit is weighted by the inverse of that count. The size comes from how often different walkers visit the same node. A place where they linger, such as a dense family of one product's sizes and colors, has no more say in that than one that they pass through. The results describe only the nodes that two-way links join to your starts.

- **Give about 8 unrelated starts.** From 4 to 16 do nearly as well. Walkers from one start stay near each other for a while. In a graph of tight clusters, or one like a line or a grid, they can take their own neighborhood for all that's reachable from there, and **the size can then be far too small,** and the shares only local. Be wary if you gave one start, if `groups` is more than 1 or if the survey ended with `:step_limit`.
- **A size takes about 10 √n lookups for n nodes,** or twice that from one start. One that has only just been released tends to be low, and can be off by a factor of two. Among tight clusters or on a grid, it can be ten times too large, even from several starts. The shares aren't withheld, and are rough if the budget is small.
- **Many starts need more lookups for a size,** since they all have to be joined first. In a catalog of 100,003 products, a size took about 3,000 lookups from 8 starts, 5,000 from 30, 10,000 from 100 and 16,000 from 300.
- **Starts may be in parts of the graph that aren't linked.** A part counts by its size once it's fully explored or its walkers have met often. The other parts count by their shares of the walkers that are in them, so a small one may count for far too much. They make one *region*, and each part that counts by its size is a region of its own. The size is withheld, and `repeats` is 0, until all of each region's starts are known to be joined. So one stray start holds it back.
- **A few dead links do no harm,** even on a home page that every product lists. Each one that's tried costs a lookup. A page can be stuck early on by bad luck, which lists `:stuck`, but it's weighed like any other once most of its links have proved live.
- **You may start at an index page,** or come upon one. Where a walker finds mostly one-way links, it gets few turns and the others keep off its node. An index with 100,000 dead links, beside seven other starts, takes about 60 of 1,000 lookups. It takes more where the others seldom find anything new, as on a line or in a huge crowd. No link is given up for good, and the size may wait for the index to be joined. The share of such nodes may be too low or too high, as described below.

A survey of 500,000 lookups, with 16 links and one trait each, takes about 4 seconds and 550 MB, apart from the lookups themselves.

## Ranges, and where they mislead
A range comes from how much the walkers from different starts disagree, so it's wider where a trait follows clusters. Where regions are weighed by their sizes, it takes in the doubt about those too. It contains its estimate, and has some width until the graph is explored, unless it's for a span of link counts that's empty or takes in every count. Ranges cost no lookups and no random numbers.

This is how many surveys in 100 had a range that held the truth, from 400 for each row. In brackets is the median width, or for the size, the median of high over low. Only surveys that gave a size count toward its rate, and "-" means that under a quarter did. Starts were drawn at random unless the row says otherwise. slow/rates.stet prints these rows.

| Graph | Starts | Lookups | Every fourth node | First quarter | Last twentieth | 1 to 3 links | Mean links | Size |
|-|-|-|-|-|-|-|-|-|
| Catalog | 4 | 1,000 | 100 (0.074) | 96 (0.226) | 96 (0.148) | 100 (0.006) | 100 (0.046) | - |
| Catalog | 4 | 10,000 | 100 (0.024) | 95 (0.078) | 96 (0.052) | 97 (0.001) | 100 (0.005) | 98 (2.7) |
| Catalog | 8 | 1,000 | 100 (0.067) | 93 (0.176) | 90 (0.111) | 99 (0.006) | 100 (0.047) | - |
| Catalog | 8 | 10,000 | 99 (0.021) | 96 (0.060) | 94 (0.041) | 96 (0.001) | 100 (0.005) | 98 (2.2) |
| Catalog | 2,000 | 25,000 | 99 (0.014) | 96 (0.025) | 93 (0.014) | 98 (0.000) | 100 (0.002) | - |
| Hubs | 4 | 1,000 | 98 (0.104) | 100 (0.085) | 99 (0.061) | 99 (0.100) | 96 (0.585) | - |
| Hubs | 4 | 10,000 | 99 (0.031) | 99 (0.026) | 98 (0.018) | 100 (0.030) | 96 (0.178) | 98 (1.5) |
| Hubs | 8 | 1,000 | 97 (0.080) | 98 (0.074) | 97 (0.048) | 100 (0.082) | 94 (0.460) | - |
| Hubs | 8 | 10,000 | 98 (0.025) | 100 (0.022) | 96 (0.014) | 100 (0.025) | 93 (0.138) | 99 (1.3) |
| Hubs | 2,000 | 25,000 | 98 (0.015) | 99 (0.015) | 98 (0.008) | 100 (0.020) | 99 (0.116) | 96 (1.1) |
| Clusters | 4 | 1,000 | 99 (0.074) | 89 (0.650) | 49 (0.038) | 100 (0.006) | 95 (0.320) | - |
| Clusters | 4 | 10,000 | 100 (0.023) | 94 (0.297) | 94 (0.154) | 97 (0.003) | 95 (0.097) | 98 (12.1) |
| Clusters | 8 | 1,000 | 98 (0.066) | 93 (0.536) | 57 (0.138) | 98 (0.006) | 92 (0.273) | - |
| Clusters | 8 | 10,000 | 100 (0.022) | 96 (0.247) | 93 (0.119) | 96 (0.002) | 97 (0.079) | 99 (8.2) |
| Clusters | 2,000 | 25,000 | 99 (0.014) | 96 (0.041) | 96 (0.021) | 94 (0.002) | 96 (0.057) | - |
| Two catalogs | 8, half in each | 8,000 | 100 (0.031) | 99 (0.267) | 99 (0.086) | 99 (0.001) | 100 (0.011) | 98 (2.5) |
| Grid | 4 | 1,000 | 100 (0.080) | 72 (0.844) | 29 (0.007) | 58 (0.056) | 100 (0.054) | - |
| Grid | 8 | 1,000 | 100 (0.072) | 90 (0.602) | 46 (0.007) | 59 (0.053) | 100 (0.054) | - |
| Clusters | 8, close together | 1,000 | 100 (0.071) | 70 (0.422) | 44 (0.025) | 94 (0.007) | 94 (0.217) | 0 (4.7) |
| Grid | 8, close together | 1,000 | 100 (0.072) | 6 (0.007) | 2 (0.007) | 44 (0.009) | 97 (0.053) | - |

The catalog is like the example's, with 100,003 products, and the two catalogs have 10,007 and 30,011. The hubs and the clusters have 100,000 nodes. Clusters are of 200 consecutive nodes, and one link in 100 leaves them. The grid is 300 by 300. So the first quarter and the last twentieth follow the clusters, and are bands of the grid.

**No range is right on every graph, and there may be no caution when one is wrong.**
- **Starts that lie close together** agree with each other, so their ranges are narrow and can be far off. From eight in one cluster, the size's range never held. A survey can't tell how you chose its starts, so draw them at random.
- **A trait that keeps to a few clusters can be missed altogether.** It then gets the narrow range of one that's scattered and rare. With 1,000 lookups, the range for a twentieth of the clusters held only about half the time. Don't read a range from 0 as proof that such a trait is rare. The same goes for link counts that keep to one place, like a grid's edge.
- **On a grid or a line,** walkers never get far, so each start tells of just one spot. Give many starts.
- **With fewer than four starts,** no rate is promised. One start's ranges describe only its own neighborhood, and those from two are very wide.
- **Under `:not_joined`,** no rate is promised unless your starts really lie in one connected part, and your answers can't yet show whether they do. A small separate part counts by its walkers, which may be far too much, and the ranges don't allow for it. Beside 50,021 products lay 120 separate catalogs of 101. From 40 starts and 8,000 lookups, those islands got 0.18 on average, where they were 0.015 of the reachable nodes, and the range held in 1 survey of 400. Raise the budget until the caution goes, or give fewer starts. With 16,000 lookups, they got 0.015 and it held in 397.
- **Under `:stuck`,** your answers may not settle the weight of a node where most of the links are dead. The share of such nodes and the mean link count may be too low or too high, and outside their ranges. With 70% of a home page's links dead, beside 100,003 products, the median survey of 1,000 lookups gave a true mean of 8.3 as 54. Leave dead links out of your answers if you can.

Ranges are wider than they need be for a trait that's scattered or keeps to hubs, and when nearly all of the graph has been seen. They're also wide while a region has few starts or too few repeats, since its weight is then little more than a guess.

## What's proved
These are proved for nodes that are Ints or Texts. A node is *reachable* if two-way links join it to a start. The graph is *explored* once every reachable node and all of their neighbors have been looked up.

No proof says that a share or an estimated size is near the truth, or that a range holds it.

**Requests**
- Whatever you call, in whatever order, no node is requested twice, and the requests never outnumber the last budget that was accepted (proved.stet).
- Nothing is requested once the graph is explored.
- No call fails if you give some starts and a budget that covers them, leave that budget alone, answer each request in turn, and keep your random numbers in range (proved.stet).

**Ending**
- Each call of `next` comes to an end, as long as your source of random numbers does.
- `next` returns none just when `ending` is set, and never changes an ending.
- The ending is the first of these that's true, and a survey never ends without one: the graph is explored, the whole budget is spent, or the steps have reached their limit.
- No step is begun once the steps have reached their limit. They can only exceed it if you lower the budget. That a step is counted for each random number is only tested.

**Changing the budget**
- A new budget is accepted just when it covers the starts and the lookups so far. One that's refused changes nothing, and nor does the one that the survey already has.
- The answers, the walkers, their trails and any awaited request stay as they were. The call makes no request, and is given no random numbers.
- If a survey ended at its budget or its limit on steps, its ending is cleared just when the new budget leaves it both lookups and steps. One that's explored stays so, and one that hasn't ended gets no ending from the call.

**Reports**
- A report lists every link that your answers show to run only one way, and no other.
- A step only takes a walker between two nodes that list each other, and no walker is ever on a node that isn't reachable.
- Only reachable nodes are counted, sampled or given a weight. No trait or link count is reported unless a reachable node has it. That the sampled nodes all count is only tested, as are the sums that make shares and an estimated size from them.
- The size is exact just when the graph is explored. It's then the number of reachable nodes in the whole graph, so none is unseen (proved.stet).
- A size is estimated only if the report's `repeats` is at least `min_repeats`, and is withheld only if it's less. Which encounters count as repeats, and the counting of them, are only tested.
- No size is estimated unless your answers join up each region, whatever the starts and options. When a part becomes a region of its own is only tested.
- `groups` is the number of different starts that your answers don't join to an earlier start.
- `nodes_known` is the number of looked-up nodes that your answers join to an answered start. It never falls, and equals an exact size.

**Ranges and cautions**

A report without shares has no ranges and no cautions, so these rules are for one that has shares. That a report has them once a step is taken, or the graph is explored, is only tested.
- It has ranges, including one for the size unless that's withheld. Making a report, or asking for a range, can't change the survey.
- A share's range contains the share, and stays within 0 to 1. The mean link count's contains the mean, and never goes below 0. Once the graph is explored, both ends are the estimate. The proof assumes that the estimate is itself within those bounds, and that neither end is NaN. Those are only tested, as is the range for an empty span of link counts.
- The size's range never starts below `nodes_known`, and has no high end just when `:few_starts` is listed.
- There are no cautions once the graph is explored. Until then they come in order, none twice. `:step_limit` is listed just when that's the ending, and `:stuck` just when a node has been marked as stuck. When a node is marked, and when the other two cautions are listed, are only tested.

**Where the proofs stop.** They're about calls that don't panic or run out of memory. Indexes and arithmetic that aren't proved safe are checked at run time. For `random_below`, they use a function that hands out any list of numbers. proved.stet's whole graph is finite, and doesn't change during the survey.

## What's only tested
- That every link of every walker's node is equally likely to be tried, until a one-way link is, and that the weights undo the pull of well-linked nodes.
- That a node's one-way links don't keep the other walkers from walking, that it counts as about one node if most of its links are live or most of the graph has been seen, and that enough budget still explores the graph.
- That the estimates are near the truth, on graphs with hubs, dense families, one-way links and separate parts, of up to 200 million nodes, and with few walkers or many.
- That every share is from 0 to 1.
- That a new budget moves no estimate or range, which failure a refused one gives, and that a survey in stages matches one that had its last budget from the outset, and takes at most three times as long (tests/budget.tests, and test/stages.stet with 500,000 stages).
- How often the ranges hold the truth, and how wide they are (tests/ranges.tests), also with dense families, dead links and separate parts, and for the staged example's loop (tests/example.tests).
- That every range has some width until the graph is explored, and that the size's range contains its estimate (tests/range_rules.tests).
- That an explored graph's shares are exact, and that an estimated size is at least the number of nodes known to be reachable. Both are compared with a plain search after every call, on small generated graphs at every budget (tests/truth.tests).
- Which part of a trail is dropped, when a part of the graph is measured by itself, and how the parts are weighed and added up.
- The options' defaults, the number of walkers, and that the starts are looked up in the order given.
