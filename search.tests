import random

const right_edge = Zone { rect: Rect(0, 0, 100, 100), edge: :right }
const corner = Rect(80, 90, 20, 10)

test "a slot that fits exactly is found" {
  above = Obstacle { rect: Rect(0, 0, 100, 33), rank: 0 }
  below = Obstacle { rect: Rect(0, 43, 100, 57), rank: 0 }
  expect best_frame(corner, [right_edge], [above, below]) == Rect(80, 33, 20, 10)
}

test "one row of a high rank outweighs any amount of a lower one" {
  high = Obstacle { rect: Rect(0, 99, 100, 1), rank: 2 }
  low = Obstacle { rect: Rect(0, 0, 100, 90), rank: 1 }
  expect best_frame(corner, [right_edge], [low, low, high]) == Rect(80, 89, 20, 10)
}

// The plain version tries every position, and counts what it covers pixel by pixel.
fn best_by_trying_all(home: Rect, zones: [Zone], obstacles: [Obstacle]) -> Rect {
  var scores = List<(Int, Int, Int, Int, Int, Int)>()
  for zone in zones {
    last_x = zone.rect.x + zone.rect.width - home.width
    last_y = zone.rect.y + zone.rect.height - home.height
    for x in zone.rect.x..=last_x {
      for y in zone.rect.y..=last_y {
        lift = match zone.edge {
          :left => x - zone.rect.x
          :right => last_x - x
          :top => y - zone.rect.y
          :bottom => last_y - y
        }

        pixels = pixels_by_rank(Rect { ..home, x, y }, obstacles)
        detour = (x - home.x).abs() + (y - home.y).abs() + 2 * lift
        scores.push((pixels[2], pixels[1], pixels[0], detour, y, x))
      }
    }
  }

  best = scores.min() else panic("every zone has room for the item")
  Rect { ..home, x: best.5, y: best.4 }
}

fn pixels_by_rank(frame: Rect, obstacles: [Obstacle]) -> [Int; 3] {
  var pixels = [0; 3]
  for obstacle in obstacles {
    rect = obstacle.rect
    for x in frame.x..frame.x + frame.width {
      for y in frame.y..frame.y + frame.height {
        if 0 <= x - rect.x < rect.width and 0 <= y - rect.y < rect.height {
          pixels[obstacle.rank] += 1
        }
      }
    }
  }

  pixels
}

fn random_rect(edit rng: random.Rng, min_size: Int, max_size: Int) -> Rect {
  sizes = max_size - min_size + 1
  Rect(
    rng.below(12) - 6,
    rng.below(12) - 6,
    min_size + rng.below(sizes),
    min_size + rng.below(sizes),
  )
}

test "the search agrees with trying every position" {
  var rng = random.new(1), crowded = 0, escaped = 0
  for _ in 0..4000 {
    home = random_rect(edit rng, 1, 4)
    zones = List.filled_by(1 + rng.below(3), _ => Zone {
      rect: random_rect(edit rng, 4, 10),
      edge: Edge.all[rng.below(4)],
    })

    obstacles = List.filled_by(rng.below(12), _ => Obstacle {
      rect: random_rect(edit rng, 0, 14),
      rank: rng.below(3),
    })

    found = best_frame(home, zones, obstacles)
    expect found == best_by_trying_all(home, zones, obstacles)
    free = free_frame(home, zones, obstacles.sorted_by(obstacle => obstacle.rect.y))
    expect (free is none) == (pixels_by_rank(found, obstacles).sum() > 0)
    if pixels_by_rank(found, obstacles).sum() > 0 {
      crowded += 1
    } else if pixels_by_rank(home, obstacles).sum() > 0 {
      escaped += 1
    }
  }

  // The comparison would show little if either outcome were rare.
  expect crowded > 400 and escaped > 400
}
