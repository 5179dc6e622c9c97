fn Tile.edges(self) -> List<(F64, F64)> { @sides.map(side => (side.low, side.high)) }

test "a split tile keeps its center, and its outer thirds become new tiles" {
  var tiling = Tiling(Tile { sides: [Side.whole(0.0, 6.0), Side.whole(0.0, 18.0)] })
  tiling.split(0, 1)
  tiling.split(2, 0)
  expect tiling.tiles.map(tile => tile.center())
    == [[3.0, 9.0], [3.0, 3.0], [3.0, 15.0], [1.0, 15.0], [5.0, 15.0]]
  expect tiling.tiles[0].edges() == [(0.0, 6.0), (6.0, 12.0)]
  expect tiling.tiles[4].edges() == [(4.0, 6.0), (12.0, 18.0)]
}
