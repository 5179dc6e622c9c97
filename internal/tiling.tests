test "a split tile keeps its center, and its outer thirds become new tiles" {
  var tiling = Tiling(Tile { sides: [Side.whole(0.0, 6.0), Side.whole(0.0, 18.0)] })
  tiling.split(0, 1)
  tiling.split(2, 0)
  expect tiling.tiles.map(tile => tile.center())
    == [[3.0, 9.0], [3.0, 3.0], [3.0, 15.0], [1.0, 15.0], [5.0, 15.0]]
  expect tiling.tiles[0].edges() == [(0.0, 6.0), (6.0, 12.0)]
  expect tiling.tiles[4].edges() == [(4.0, 6.0), (12.0, 18.0)]
}

type Depth = Int where 0 <= it <= 20

fn tile_at(depths: [Depth]) -> Tile {
  sides = depths.map(depth => {
    var side = Side.whole(-1.0, 1.0)
    for _ in 0..depth { side = side.thirds()?.middle else panic("there's room") }
    side
  })

  Tile { sides }
}

test "a tile's size is its scaled diagonal, whichever way it's turned" (depths: [Depth; 5]) {
  tile = tile_at(depths)
  diagonal = tile.sides.sum(side => ((side.high - side.low) / 2.0).powi(2)).sqrt()
  expect tile.divisible_size() is some(size) and (size - diagonal).abs() <= 1e-12 * diagonal
  expect tile.divisible_size() == tile_at(depths.reversed()).divisible_size()
}

fn touch(a: Tile, b: Tile) -> Bool {
  for axis, side in a.sides {
    if side.high < b.sides[axis].low or b.sides[axis].high < side.low { return false }
  }

  true
}

test "neighbors are those that comparing every pair finds" (splits: List<(u8, u8)>) {
  sides: List<Side> = [Side.whole(0.0, 1.0), Side.whole(-5.0, 0.1), Side.whole(1e6, 1e9)]
  var tiling = Tiling(Tile { sides })
  for (pick, axis) in splits {
    tile_id = Int(pick) % tiling.tiles.size
    if tiling.tiles[tile_id].divisible_axes().has(axis % 3) { tiling.split(tile_id, axis % 3) }
  }

  tile_ids = List.filled_by(tiling.tiles.size, tile_id => Size(tile_id))
  for tile_id, tile in tiling.tiles {
    expect tiling.neighbors(tile_id).sorted()
      == tile_ids.filter(other => other != tile_id and touch(tile, tiling.tiles[other]))
  }
}
