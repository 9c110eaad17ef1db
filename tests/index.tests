// Surveys catalogs that have an index page, whose links nearly all run one way.
import ./catalogs { Catalog, draw, index, with_missing }

test "an index that lists every product doesn't take all the shares" {
  catalog = Catalog { products: 100_003, index_lists: List.filled_by(100_003, i => i) }
  seed = each(0..20)
  outcome = catalog.survey([index] + draw(7, 100_003, seed), 1000, seed)
  expect 0.17 <= outcome.share("on sale") <= 0.33 and outcome.share("index") < 0.01
}

test "an index that lists missing nodes doesn't take the whole budget" {
  seed = each(0..20)
  outcome = with_missing(100_003, 100_000).survey([index] + draw(7, 100_003, seed), 1000, seed)
  expect outcome.missing <= 300
  expect 0.17 <= outcome.share("on sale") <= 0.33 and outcome.share("index") < 0.01
}

test "with enough budget, every one of an index's links is still tried" {
  seed = each(0..20)
  outcome = with_missing(101, 500).survey([index] + draw(7, 101, seed), 5000, seed)
  expect outcome.ending == :explored and outcome.lookups == 602
  expect outcome.report.size == :exact(102) and outcome.report.one_way_links.size == 500
  expect outcome.share("index") == 1.0 / 102.0
}
