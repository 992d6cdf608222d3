import ./points { all_grids, square }

test "every original gap is in one section, and no family gets two more than another" {
  set_time_limit(2m)
  count = each(1..=most_families)
  for grid in all_grids(9) {
    sections = even_sections(grid, count)
    sizes = sections.map(section => section.size)
    expect sections.size == count and spread(sizes) <= 1
    expect sections.flat_map(section => section).sorted() == originals(grid).sorted()
  }
}

test "a tall half is cut into a top and a bottom" {
  [top, bottom] = even_sections(square(7, :mirror), 2) else panic("two were asked for")
  expect top.all(gap => gap.y <= 0) and bottom.all(gap => gap.y >= 0)
}
