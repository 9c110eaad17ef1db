// Surveys catalogs with a few dense families, such as the sizes and colors of one product.
import graphwalk { Report }
import ./catalogs { related }
import ./ranges { size_holds, trials }

// The extra nodes follow the products. Every tenth one is linked to a product.
data Catalog { products: Int, extra: Int, family: Size }

fn Catalog.links(self, node: Int) -> List<Int> {
  if node < @products {
    is_gate = node % 100 == 0 and node / 10 < @extra
    return related(node, @products) + if is_gate { [@products + node / 10] } else { [] }
  }

  number = node - @products
  members = List.filled_by(@family, i => node - number % @family + i)
  members + if number % 10 == 0 { [10 * number] } else { [] }
}

fn is_within(report: Report<Int>, factor: F64, truth: Int) -> Bool {
  report.size is :estimated(nodes) and 1.0 / factor <= nodes / F64(truth) <= factor
}

test "a few dense families don't inflate the size of a large catalog" {
  set_time_limit(600s)
  catalog = Catalog { products: 100_003, extra: 5000, family: each(20, 50, 100) }
  reports = trials(105_003, 8, 10_000, node => catalog.links(node))
  expect reports.count(report => is_within(report, 2.0, 105_003)) >= 90
  expect size_holds(reports, 105_003)
}

test "nor that of a small one" {
  set_time_limit(120s)
  catalog = Catalog { products: 10_007, extra: 1000, family: 100 }
  reports = trials(11_007, 8, 2000, node => catalog.links(node))
  expect reports.count(report => is_within(report, 3.0, 11_007)) >= 90
  expect size_holds(reports, 11_007)
}
