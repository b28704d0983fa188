// Three items and four others. Each bit of `grid` says whether one pair matches.
fn is_match(grid: Int, a: Int, b: Int) -> Bool { (grid >> (a * 4 + b)) % 2 == 1 }

test "items are paired off whenever there's a way" {
  (few, many) = ([0, 1, 2], [0, 1, 2, 3])
  for grid in 0..1 << 12 {
    has_way = many.any(
      a => many.any(
        b => many.any(
          c => Set.of([a, b, c]).size == 3
            and is_match(grid, 0, a)
            and is_match(grid, 1, b)
            and is_match(grid, 2, c)
        )
      )
    )
    expect each_has_match(few, many, (a, b) => is_match(grid, a, b)) == has_way
    if pair_off(few, many, (a, b) => is_match(grid, a, b)) is some(partners) {
      expect partners.filter_map(partner => partner).sorted() == few
      expect many.all(b => partners[b] is not some(_) or is_match(grid, partners[b] else 0, b))
    }
  }
}
