// A report is plain data, which programs may compare, print or save.
import graphwalk { Report }
import json { Json }
import ./helpers/graphs

data Saved { report: Report<Int> }

Saved is Json

test "a report that's saved and read back gives the same ranges" {
  report =
    graphs.with_hubs(300, 1).report(List.filled_by(each(1, 4), i => 50 * i), each(5, 200, 300), 1)
  expect report.ranges is not none
  expect json.decode<Saved>(json.encode(Saved { report })).report == report
  expect "{report}".starts_with("Report")
}

test "a report that was saved before there were ranges can still be read" {
  text = `{"report":{"shares":null,"size":"withheld","repeats":0,"groups":2,"one_way_links":[]}}`
  expect json.decode<Saved>(text).report
    == Report<Int> { shares: none, size: :withheld, repeats: 0, groups: 2, one_way_links: [] }
}
