import ../paint/camera { Camera }

// Some way above the horizon, which is at row 237.
const rows_of_sky = 220

// Whether each pixel of the sky shows a scrap, row by row.
fn scraps_across(width: Int, wind: Int = 0, sun_elevation: F32 = 60) -> List<List<Bool>> {
  camera = Camera { width, height: 300, x: 0.0, distance: 20_000.0, scale: 0.01 }
  (blotches, colors) = (Tile.blotched(), Palette.at(sun_elevation))
  List.filled_by(rows_of_sky, y => List.filled_by(width, x => {
    scraps_on(camera.steady_ray(F64(x), F64(y)), wind, blotches, colors).a > 0.22
  }))
}

fn area_of(picture: [List<Bool>]) -> Int { picture.sum(row => row.count(it => it)) }

// How far a line stays in a scrap, on average, if it goes this far right and down at each step.
fn run_in(picture: [List<Bool>], right: Int, down: Int) -> F64 {
  var ends = 0
  for y in down..picture.size {
    for x in right..picture[y].size {
      if picture[y][x] != picture[y - down][x - right] { ends += 1 }
    }
  }

  2.0 * F64(area_of(picture)) / F64(ends)
}

// The area of each piece of cloud that touches no other.
fn pieces_of(take picture: List<List<Bool>>) -> List<Int> {
  var areas = List<Int>()
  for y in 0..picture.size {
    for x in 0..picture[y].size {
      var area = 0, waiting: List<(Int, Int)> = [(x, y)]
      while waiting.pop() is some((column, row)) {
        if picture.get(row)?.get(column) != true { continue }
        picture[row][column] = false
        area += 1
        waiting.extend([(column - 1, row), (column + 1, row), (column, row - 1), (column, row + 1)])
      }

      if area > 0 { areas.push(area) }
    }
  }

  areas
}

test "separate scraps cover about two tenths of the sky, in any wind and any shape of picture" {
  set_time_limit(2m)
  width = each(220, 360, 720)
  pieces = pieces_of(scraps_across(width, wind: each(-120, -44, 0, 15, 44, 120)))
  expect 16 <= pieces.sum() * 100 / (width * rows_of_sky) <= 24
  expect pieces.count(area => area > 20) > width / 10
  expect pieces.all(area => area < pieces.sum() / 4)
}

test "the scraps recede to the horizon" {
  set_time_limit(2m)
  picture = scraps_across(720)
  [near, middle, far] =
    [0, 100, 190].map(top => run_in(picture[top..top + 30], 1, 0)) else panic("there are three")
  expect near > 1.3 * middle and middle > 1.3 * far and far > 1.0
}

test "the light doesn't move a scrap by a pixel" {
  set_time_limit(2m)
  expect scraps_across(220, sun_elevation: each(1.0, -30.0)) == scraps_across(220)
}

test "calm scraps aren't drawn out, and a stronger wind draws them out further" {
  set_time_limit(2m)
  side = each(-1, 1)
  lengths = [0, 15, 44, 120].map(speed => {
    picture = scraps_across(720, wind: side * speed)
    run_in(picture[..150], 1, 0) / run_in(picture[..150], 0, 1)
  })

  expect lengths[0] < 1.4 and lengths[2] > 2.0
  for i in 1..4 { expect lengths[i] > 1.2 * lengths[i - 1] }
}

// How much of the first picture's cloud is cloud in the second, this far to the right.
fn overlap(first: [List<Bool>], second: [List<Bool>], right: Int) -> Int {
  List
    .filled_by(150, y => {
      List
        .filled_by(first[y].size, x => first[y][x] and second[y].get(x + right) == true)
        .count(it => it)
    })
    .sum()
}

test "a scrap streams downwind from where it lies in calm air" {
  set_time_limit(2m)
  side = each(-1, 1)
  (calm, torn) = (scraps_across(720), scraps_across(720, wind: side * 44))

  // This step is longer than the radius of the largest head.
  expect overlap(calm, torn, side * 30) > 2 * overlap(calm, torn, -side * 30)
}
