// Dividing a kolam among its families.
import ./grid { Grid }
import ./points { Point, is_original, originals }

// Beyond this, their colors would be too hard to tell apart.
pub const most_families = 12

// Cuts the original gaps into compact patches, whose sizes differ by one at most.
pub fn even_sections(grid: Grid, count: Size) -> List<List<Point>> {
  require count >= 1
  claim result.size == count
  claim is_permutation(result.flat_map(section => section), originals(grid))
  claim every section in result {
    every gap in section { is_original(grid, gap) }
  }

  cut(originals(grid), count)
}

// allow(deep-input): `count` is a number of families, and is halved at each level.
fn cut(gaps: [Point], count: Size) -> List<List<Point>> {
  claim result.size == max(count, 1)
  claim is_permutation(result.flat_map(section => section), gaps)
  claim every section in result {
    every gap in section { gaps.has(gap) }
  }

  decreases count

  if count <= 1 { return [gaps] }

  // Cutting across the longer side keeps the patches from getting thin.
  is_wide = spread(gaps.map(gap => gap.x)) >= spread(gaps.map(gap => gap.y))
  ordered = gaps.sorted_by(gap => if is_wide { (gap.x, gap.y) } else { (gap.y, gap.x) })
  half = count / 2
  middle = gaps.size * half / count
  cut(ordered[..middle], half) + cut(ordered[middle..], count - half)
}

fn spread(values: [Int]) -> Int { (values.max() else 0) - (values.min() else 0) }
