# graphwalk
graphwalk is a Stet package that estimates what a graph is like when the graph is too large to list. It suits a network, such as a huge catalog of related products, that you can explore only by asking for one node's neighbors at a time.

It estimates how many nodes there are, how many links they have, and what share of them have each *trait*, which is any label that you choose, such as "on sale". Each estimate comes with a 95% range.

## Your first survey
Add the package with `stet add PATH/TO/THIS/FOLDER local/graphwalk`. Then follow these steps.

1. Choose about eight *starts*, which are the nodes to begin from. Draw them at random if you can.
2. Choose a *budget*, which is the most nodes that you're willing to look up. A size takes about 10 √n lookups for n nodes, and rough shares take far fewer.
3. Make a `Survey`. Call `next` to learn which node to look up, and pass its neighbors and traits to `answer`, until `next` returns none. You supply the random numbers.
4. Call `report`, and read its cautions before you trust its estimates.

```stet
import local/graphwalk { Survey }
import random

// This stands in for your catalog. It has 10,007 products, each related to four others.
fn related(id: Int) -> List<Int> { [id + 1, id - 1, id * 2, id * 5004].map(n => n.floor_mod(10_007)) }

fn main() {
  var rng = random.new(1)
  var survey = Survey<Int>.new([10, 3000, 5500, 8200], budget: 4000)
  while survey.next(n => rng.below(n)) is some(id) {
    survey.answer(id, related(id), traits: if id % 4 == 0 { ["on sale"] } else { [] })
  }

  report = survey.report()
  for caution in report.cautions { Console.print(caution.sentence()) }

  if report.shares is some(shares) and report.ranges is some(ranges) {
    range = ranges.of_trait("on sale")
    Console.print("on sale: {shares.of_trait("on sale").to_fixed(2)}")
    Console.print("  from {range.low.to_fixed(2)} to {range.high.to_fixed(2)}")
    Console.print("links per product: {shares.mean_links().to_fixed(1)}")
  }

  Console.print(match report.size {
    :exact(count) => "exactly {count} products"
    :estimated(count) => "about {count.to_fixed(0)} products"
    :withheld => "at least {report.nodes_known} products"
  })

  if report.ranges?.size is some(range) {
    top = range.high.map(high => "to {high.to_fixed(0)}") else "up"
    Console.print("  from {range.low.to_fixed(0)} {top}")
  }

  for link in report.one_way_links { Console.print("{link.from} lists {link.to}, but not back") }
}
```
It prints:
```text
on sale: 0.24
  from 0.22 to 0.27
links per product: 4.0
about 10159 products
  from 8001 to 12898
```

For a larger example, run `stet run demo/main.stet` in this folder. It prints its estimates beside the truth.

## How it works
The survey looks up your starts, and puts *walkers* on them. In each *step*, one walker tries a link at random, and crosses it if both ends list each other. A step costs a lookup only if it leads to a node that's new. Walkers visit well-linked nodes more often, so those visits are given less weight.

Two nodes are *joined* if a path of two-way links runs between them, and a node is *reachable* if it's joined to a start. The results describe only the reachable nodes. The graph is *explored* once they and all of their neighbors have been looked up, and the results are then exact.

The size comes from *repeat encounters*, which are nodes that walkers from different starts have visited. The ranges come from how much those walkers disagree.

Your starts may lie in parts of the graph that aren't linked, so the survey measures *regions* and adds them up. A part is a region of its own once it's explored or its walkers have met often, and all the other parts make one region together. The size is withheld until each unfinished region has enough repeat encounters, and its starts are all known to be joined.

## Reading a report
| Field | What it holds |
|-|-|
| `shares` | It has `of_trait(name)`, `with_links(low, high)` and `mean_links()`, and lists all the `traits` and `link_counts`. It's none until a step is taken or the graph is explored. |
| `size` | It's `:exact(n)` if the graph is explored, and otherwise `:estimated(n)` or `:withheld`. |
| `ranges` | It has the same three methods as `shares`, and a `size`. Each gives a `low` and a `high`, though the size's range or its `high` may be none. |
| `nodes_known` | This many looked-up nodes are known to be reachable, even while the size is withheld. |
| `repeats` | This many repeat encounters count toward the size. It can fall, so a size can be withheld again. |
| `groups` | The starts are in this many groups. It's 1 once they're all known to be joined. |
| `one_way_links` | It lists each link between two looked-up nodes that only one of them lists. |
| `cautions` | It lists each of the cautions below that's true, in that order. A caution's `sentence()` explains it. |

| Caution | What it means | What to do |
|-|-|-|
| `:few_starts` | An unfinished region has fewer than four starts. Its walkers may have kept to one neighborhood, so the size can be far too small and the shares only local. | Give more starts. |
| `:not_joined` | An unfinished region's starts aren't all known to be joined. If they really are apart, a small part may count for far too much, and the ranges don't allow for it. | Allow more lookups. If you gave many starts, give fewer. |
| `:step_limit` | The walkers used up their steps, mostly on nodes that they had already seen. | Raise the budget or `steps_per_lookup`, or give starts that lie farther apart. |
| `:stuck` | Walkers have been *stuck* at a node, which means that they kept finding one-way or dead links there, as on an index page. The share of such nodes and the mean link count may be too low or too high, and outside their ranges. | Allow more lookups, or leave dead links out of your answers. |

## Limits
From four or more starts that are drawn at random, a range should hold the truth in about 95 surveys of 100. Under `:not_joined`, that's only promised if the starts really lie in one connected part. [RATES.md](RATES.md) has measurements. These things can go wrong with no caution to tell you:

- Starts that lie close together agree with each other, so their ranges are narrow and can be far off.
- A trait or a link count that keeps to a few clusters can be missed altogether. So a narrow range from 0 doesn't prove that it's rare.
- On a grid or a line, walkers never get far, so you need many starts.
- A size that has only just been released can be off by a factor of two. Among tight clusters or on a grid, it can be ten times too large.
- One unseen node with very many links can put the true mean link count outside its range.

These may surprise you too:

- An index page among the starts can make every share's range far wider as lookups are added.
- A very large budget can let the steps take minutes and gigabytes, even on a small graph, if it has a long chain.
- A start that doesn't exist counts as a node.

## Adding lookups in stages
`set_budget` sets a new total at any time. This program doubles the budget until a range is narrow enough and there's no caution, or until it reaches a ceiling.

```stet
import local/graphwalk { Survey }
import random

fn related(id: Int) -> List<Int> { [id + 1, id - 1, id * 2, id * 5004].map(n => n.floor_mod(10_007)) }

fn main() {
  ceiling = 8000
  var rng = random.new(1)
  var survey = Survey<Int>.new([10, 3000, 5500, 8200], budget: 500)
  loop {
    while survey.next(n => rng.below(n)) is some(id) {
      survey.answer(id, related(id), traits: if id % 4 == 0 { ["on sale"] } else { [] })
    }

    report = survey.report()
    on_sale = report.ranges?.of_trait("on sale")
    is_narrow = on_sale is some(range) and range.high - range.low <= 0.05

    // Under a caution, a range may be narrow only because the walkers haven't yet met the trait.
    if (is_narrow and report.cautions.is_empty()) or survey.budget >= ceiling { break }
    survey.set_budget(min(2 * survey.budget, ceiling))
  }

  Console.print("stopped after {survey.lookups()} lookups")
  for caution in survey.report().cautions { Console.print(caution.sentence()) }
}
```
It prints:
```text
stopped after 2000 lookups
```

- Stages cost no accuracy and little time, though each `report()` reads all that's been learned. The same random numbers give the same requests, ending and final report as if the last budget had been given at the outset.
- The exception is that steps aren't taken back. If a lower budget allows fewer than were taken, the survey keeps them and walks no further.
- A range can be narrow by luck, and the more often you look, the likelier you are to stop at such a one.
- `:stuck` stays once it's listed, until the graph is explored, so it can keep this program running to its ceiling.
- To allow no more lookups, call `survey.set_budget(survey.lookups())`. That's refused until every start has been requested.

## Calls and options
A node can be any type that can be a Map's key, such as Int or Text. A trait is a Text.

| Call | What it does |
|-|-|
| `Survey<Node>.new(starts, budget, options)` | It makes a survey. It fails if there are no starts, or if the budget doesn't cover looking them up. |
| `next(random_below)` | It returns the next node to look up, or none at the end. It fails if the last request is unanswered, or a random number is out of range. |
| `answer(node, neighbors, traits)` | It answers that request. For a node that doesn't exist, give no neighbors. |
| `pending()` | It returns the unanswered request. If your lookup fails, the survey waits, and loses nothing. |
| `set_budget(budget)` | It sets a new total, which you can read as `budget`. It fails with `Problem.budget_too_small(least)` if that doesn't cover the starts, or else with `AlreadySpent { lookups }` if it doesn't cover the lookups so far. |
| `lookups()` | It counts the requests, including one that's unanswered. |
| `ending` | It says why the survey ended: `:explored`, `:budget_spent` or `:step_limit`. |
| `report()` | It returns the results so far, at any time. |

| Option | Default | What it sets |
|-|-|-|
| `min_walkers` | 8 | There are at least this many walkers, from 2 to 1,000,000, and every start gets the same number. A crowd delays the size. |
| `min_repeats` | 30 | An estimated size needs this many repeat encounters. |
| `steps_per_lookup` | 100 | The limit on steps is this times the budget. Each step takes 8 bytes. |

A survey of 500,000 lookups, with 16 links and one trait each, takes about 4 seconds and 550 MB, apart from the lookups themselves.

## What's proved
These rules are proved for nodes that are Ints or Texts. No proof says that an estimate is near the truth, or that a range holds it.

**Requests and endings**
- Whatever you call, in whatever order, no node is requested twice, and the requests never outnumber the last budget that was accepted.
- No call fails if you give some starts and a budget that covers them, leave that budget alone, answer each request in turn, and keep your random numbers in range.
- Each call of `next` comes to an end, as long as your source of random numbers does. It returns none just when `ending` is set, and never changes an ending.
- The ending is the first of these that's true: the graph is explored, the budget is spent, or the steps have reached their limit. Nothing is requested once the graph is explored, and no step is begun past the limit.
- A step only takes a walker between two nodes that list each other, so no walker is ever on a node that isn't reachable.

**Changing the budget**
- A new budget is accepted just when it covers the starts and the lookups so far. One that's refused changes nothing, and nor does the one that the survey already has.
- The answers, the walkers and any unanswered request stay as they were.
- An ending at either limit is cleared just when the new budget leaves both lookups and steps. A survey that's explored stays so, and one that hasn't ended gets no ending from the call.

**Reports**
- A report lists every link that your answers show to run only one way, and no other.
- Only reachable nodes are counted, sampled or given a weight. No trait or link count is reported unless a reachable node has it.
- The size is exact just when the graph is explored. It's then the number of reachable nodes in the whole graph, so none is unseen.
- A size is estimated only if `repeats` is at least `min_repeats` and your answers join up each region. It's withheld only if `repeats` is less.
- `groups` is the number of different starts that your answers don't join to an earlier start.
- `nodes_known` is the number of looked-up nodes that your answers join to an answered start. It never falls, and equals an exact size.

**Ranges and cautions**
- A report without shares has no ranges and no cautions. One with shares has ranges, including one for the size unless that's withheld. Making a report, or asking for a range, can't change the survey.
- A share's range contains the share, and stays within 0 to 1. The mean link count's range contains the mean, and never goes below 0. Once the graph is explored, both ends are the estimate. The proof assumes that the estimate is itself within those bounds, that neither end is NaN, and that a span of link counts isn't empty.
- The size's range never starts below `nodes_known`, and has no high end just when `:few_starts` is listed.
- There are no cautions once the graph is explored. Until then they come in order, none twice. In a report with shares, `:step_limit` is listed just when that's the ending, and `:stuck` just when a node has ever been marked as stuck.

The proofs are about calls that don't panic or run out of memory, and about a finite graph that doesn't change during the survey. For `random_below`, they use a function that hands out any list of numbers. Indexes and arithmetic that aren't proved safe are checked at run time.

## What's only tested
- The estimates are near the truth, and the ranges hold it as often as promised. The tests' graphs have hubs, clusters, dense families, dead links and separate parts, and up to 200 million nodes.
- Until a one-way link is tried, every link of every walker's node is equally likely to be next. The weights undo the pull of well-linked nodes.
- A node's one-way links don't keep the other walkers from walking, and enough budget still explores the graph. Such a node counts as about one if most of its links are live, or most of the graph has been seen.
- There are shares once a step is taken or the graph is explored. Each is from 0 to 1, and an explored graph's are exact.
- No range has an end that's NaN, and one for an empty span of link counts is 0. The size's range contains its estimate, which is at least `nodes_known`.
- Until the graph is explored, every range has some width, unless it's for a span of link counts that's empty or takes in every count.
- A new budget moves no estimate or range. A survey in stages matches one that had its last budget from the outset, and takes at most three times as long.
- The examples on this page print what's shown, and a report that an earlier version saved as JSON still opens.

The proofs also leave these jobs to the tests:
- choosing which visits and repeat encounters count, and adding them up
- dividing the graph into regions, and weighing those
- marking a node as stuck, and listing `:few_starts` and `:not_joined`
- counting a step for each random number, and choosing which failure a refused budget gives
- the options' defaults, the number of walkers, and the order in which the starts are looked up

NOTES.md has the finer rules, and AGENTS.md shows a programmer around the code.
