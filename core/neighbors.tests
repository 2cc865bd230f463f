import ./grouping { Grouping }
import ./hand { hands_of }

test "neighbors share a pile that isn't far larger than the item's others" {
  sortings: List<Grouping> = [
    Grouping.filled_by(20, item => item / 2),
    Grouping.filled_by(20, item => (item + 1) / 2),
    Grouping.filled(20, 0),
  ]

  panel = Panel(hands_of(sortings), 20)
  neighbors = Neighbors(panel, List<Size>.filled_by(19, item => item))
  expect neighbors.around([4]).sorted() == [3, 4, 5]
  expect neighbors.around([0, 18]).sorted() == [0, 1, 17, 18]
}
