// Adds up a region's weighted visits batch by batch, and from that says how far its shares may be
// off.
import ./batches { Batches }
import ./chart { Chart }
import ./shares { Weighted }
import ./statistics { effective_count, normal_critical_value, t_critical_value, share_range }

// A result for one region, and the ends of its 95% range.
internal data Reading { value: F64, low: F64, high: F64 }

// Each list has a weight for each batch.
pub data Tally {
  weights: List<F64>,
  traits: Map<Text, List<F64>> = Map(),
  link_counts: Map<Int, List<F64>> = Map(),

  // How many equally weighted nodes would tell as much as these.
  effective_nodes: F64,
}

// `nodes` are the visited ones, in the order of the batches' rows.
pub fn of<Node: Key + Copy + Owned>(
  chart: Chart<Node>,
  nodes: [Weighted],
  batched: Batches,
) -> Tally {
  zeros = List.filled(batched.count, 0.0)
  effective_nodes = effective_count(nodes.map(node => node.weight))
  var tally = Tally { weights: zeros, effective_nodes }
  for row, node in nodes {
    visits = batched.visits_in(row)
    per_visit = node.weight / F64(visits.sum())
    add(edit tally.weights, visits, per_visit)
    links = chart.link_count(node.place)
    add(edit tally.link_counts.get_or_insert_by(links, () => zeros), visits, per_visit)
    for name in chart.listings.value_at(node.place).traits {
      add(edit tally.traits.get_or_insert_by(name, () => zeros), visits, per_visit)
    }
  }

  tally
}

fn add(edit weights: List<F64>, visits: [Int], per_visit: F64) {
  for batch, count in visits { weights[batch] += per_visit * F64(count) }
}

internal fn Tally.of_trait(self, name: Str) -> Reading {
  @share(@traits.get(name) else List.filled(@weights.size, 0.0))
}

internal fn Tally.with_links(self, low: Int, high: Int) -> Reading {
  @share(@total_by_links(links => if low <= links <= high { 1.0 } else { 0.0 }))
}

// `guess` stands in for the mean if no walker has moved.
internal fn Tally.mean_links(self, guess: F64) -> Reading {
  parts = @total_by_links(links => F64(links))
  value = if @weights.is_empty() { guess } else { parts.sum() / @weights.sum() }
  margin = @margin(parts) else return Reading { value, low: 0.0, high: 2.0 * value }

  // Even if the batches agree, some nodes may be of a kind that was never met. They're supposed to
  // have from no links to twice the mean.
  (_, unmet) = share_range(0.0, @effective_nodes)
  widest = max(margin, unmet * value)
  Reading { value, low: max(value - widest, 0.0), high: value + widest }
}

// Each batch's sum of `amount` over its nodes, by their weights.
fn Tally.total_by_links(self, amount: fn(Int) -> F64) -> List<F64> {
  List.filled_by(
    @weights.size,
    batch => @link_counts.map((links, parts) => amount(links) * parts[batch]).sum(),
  )
}

// The range is that for as many independent nodes as would give the batches' margin (Korn and
// Graubard, 1998). They're never more than were sampled, so it has some width even if all are
// alike.
fn Tally.share(self, parts: [F64]) -> Reading {
  if @weights.is_empty() { return Reading { value: 0.0, low: 0.0, high: 1.0 } }

  value = min(parts.sum() / @weights.sum(), 1.0)  // Rounding can take a sum just past 1.
  margin = @margin(parts) else return Reading { value, low: 0.0, high: 1.0 }

  var count = @effective_nodes
  if 0.0 < value < 1.0 {
    count = min(count, value * (1.0 - value) * (normal_critical_value / margin).powi(2))
  }

  (low, high) = share_range(value, count)
  Reading { value, low, high }
}

// How far `parts` over `weights` may be off, by how much the batches disagree on it. It's none if
// there's only one batch to go by.
fn Tally.margin(self, parts: [F64]) -> F64? {
  count = effective_count(@weights)
  if count <= 1.0 { return none }

  total = @weights.sum()
  value = parts.sum() / total
  var squares = 0.0
  for batch, part in parts {
    squares += ((part - value * @weights[batch]) / total).powi(2)
  }

  t_critical_value(count) * (squares * count / (count - 1.0)).sqrt()
}
