// A slow, plain globe to compare with. It knows nothing of strips or seams: a cell is a blend of
// the solid's twelve corners, so faces that share corners share cells without being told to.
import random
import ./faces { Spot }
import ./globe { Cell, Globe }
import ./world { World }

// The corners of each face, as apex, west and east. 0 and 11 are the poles, 1 to 5 are the northern
// circle, and 6 to 10 are the southern one.
const face_corners: [[Int; 3]; 20] = [
  [0, 1, 2],
  [0, 2, 3],
  [0, 3, 4],
  [0, 4, 5],
  [0, 5, 1],
  [6, 1, 2],
  [7, 2, 3],
  [8, 3, 4],
  [9, 4, 5],
  [10, 5, 1],
  [2, 6, 7],
  [3, 7, 8],
  [4, 8, 9],
  [5, 9, 10],
  [1, 10, 6],
  [11, 6, 7],
  [11, 7, 8],
  [11, 8, 9],
  [11, 9, 10],
  [11, 10, 6],
]

pub data ModelCell {
  spots: List<(Int, Int, Int, Int)> = [],  // a face, and the weights of its three corners
  neighbors: Set<Int> = Set(),             // positions in the list of cells
}

fn blend(corners: [Int; 3], weights: [Int; 3]) -> List<Int> {
  var by_corner = List.filled(12, 0)
  for i in 0..3 { by_corner[corners[i]] = weights[i] }
  by_corner
}

pub fn model_cells(size: Int) -> List<ModelCell> {
  var positions = Map<List<Int>, Int>(), cells = List<ModelCell>()
  for face, corners in face_corners {
    var on_face = List<([Int; 3], Int)>()
    for apex in 0..=size {
      for west in 0..=size - apex {
        weights = [apex, west, size - apex - west]
        position = positions.get_or_insert(blend(corners, weights), cells.size)
        if position == cells.size { cells.push(ModelCell {}) }
        cells[position].spots.push((face + 1, apex, west, weights[2]))
        on_face.push((weights, position))
      }
    }

    // Neighbors differ by moving one unit of weight from one corner to another.
    for (a, from) in on_face {
      for (b, to) in on_face {
        difference = (a[0] - b[0]).abs() + (a[1] - b[1]).abs() + (a[2] - b[2]).abs()
        if difference == 2 { _ = cells[from].neighbors.add(to) }
      }
    }
  }

  cells
}

// Counts the steps from one cell to each that can be reached over land, by a breadth-first search.
pub fn model_distances(cells: [ModelCell], from: Int, sea: Set<Int> = Set()) -> Map<Int, Int> {
  var distances = Map.of_pairs([(from, 0)]), queue = Deque<Int>()
  queue.push_back(from)
  while queue.pop_front() is some(position) {
    for next in cells[position].neighbors {
      if distances.has(next) or sea.has(next) { continue }
      distances[next] = distances[position] + 1
      queue.push_back(next)
    }
  }

  distances
}

// Returns the cell on the left of a step, which touches both of its ends. It goes by the faces
// alone: an apex, a west end and an east end run counterclockwise on a face that points up.
pub fn model_cell_on_left(cells: [ModelCell], from: Int, to: Int) -> Int {
  for beside in cells[from].neighbors {
    if not cells[to].neighbors.has(beside) { continue }
    for (face, _, west, east) in cells[from].spots {
      (_, _, to_west, to_east) = cells[to].spots.first_where(spot => spot.0 == face) else continue
      (_, _, by_west, by_east) =
        cells[beside].spots.first_where(spot => spot.0 == face) else continue
      area = (to_west - west) * (by_east - east) - (to_east - east) * (by_west - west)
      points_up = face is 1..=5 | 11..=15
      if (area > 0) == points_up { return beside }
    }
  }

  panic("a step has a cell on each side")
}

// The real cells that the model's cells stand for, in the same positions.
pub fn real_cells(globe: Globe, model: [ModelCell]) -> List<Cell> {
  model.map(cell => {
    (face, apex, west, east) = cell.spots[0]
    Spot { face, apex, west, east }.cell(globe)
  })
}

pub type CoastSize = Int where 1 <= it <= 4
pub type Tenths = Int where 0 <= it <= 7

// A small globe with a random sea. At about five tenths, the land breaks up into islands.
pub data Coasts { size: CoastSize, flooded: Tenths, seed: u64 }

// One world, as the model has it and as the program does. `sea` and `land` hold positions, which
// are the same in `model` and in `cells`.
pub data Terrain {
  model: List<ModelCell>,
  sea: Set<Int>,
  land: List<Int>,
  cells: List<Cell>,
  world: World,
}

pub fn Terrain.new(coasts: Coasts) -> Terrain {
  globe = Globe { size: coasts.size }
  model = model_cells(globe.size)
  cells = real_cells(globe, model)
  var rng = random.new(coasts.seed), sea = Set<Int>(), land = List<Int>(), world = World(globe)
  for position, cell in cells {
    if rng.below(10) < coasts.flooded {
      _ = sea.add(position)
      world.flood(globe.address(cell))
    } else {
      land.push(position)
    }
  }

  Terrain { model, sea, land, cells, world }
}

// Puts a player on land for each pick, or returns none if it's all sea. Players may share a cell.
pub fn Terrain.place_players(self, picks: [u8]) -> List<Int>? {
  if @land.is_empty() { return none }
  picks.map(pick => @land[Int(pick) % @land.size])
}

pub fn Terrain.steps_from(self, position: Int) -> Map<Int, Int> {
  model_distances(@model, position, @sea)
}

pub fn Terrain.cells_at(self, positions: [Int]) -> List<Cell> {
  positions.map(position => @cells[position])
}
