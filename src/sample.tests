import ./search
import ./sums { Reach }

fn totals(reach: Reach) -> List<Text> {
  labels = invented().labels()
  search.find(invented(), reach).map(found => copy labels[found.cord()])
}

test "the sample is invented, and has the sums that its notes speak of" {
  expect invented().is_invented
  expect totals(:beside) == ["P1", "P3s1", "P10"]
  expect totals(:anywhere) == ["P1", "P3s1", "P10", "P13"]
}
