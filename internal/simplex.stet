// The Nelder-Mead method, one value at a time. It keeps one more point than there are dimensions,
// and moves the worst of them, so it stretches itself along a narrow valley. It knows no bounds.

type Vertex { position: List<F64>, value: F64 }

// What the trial position is for. A move that follows a reflection holds the vertex to beat.
type Move = place(Size) | reflect | expand(Vertex) | contract(Vertex)

// `trial` is where the next value is needed. Once they're all placed, the vertices go from the best
// to the worst.
pub type Simplex { vertices: List<Vertex>, move: Move, pub readonly trial: List<F64> }

// Starts from the origin, which has this value, with one step along each axis.
pub fn Simplex.new(value: F64, steps: [F64]) -> Simplex {
  var vertices: List<Vertex> = [Vertex { position: List.filled(steps.size, 0.0), value }]
  for axis, step in steps {
    position = List.filled_by(steps.size, other => if other == axis { step } else { 0.0 })
    vertices.push(Vertex { position, value: F64.infinity() })
  }

  var simplex = Simplex { vertices, move: :place(0), trial: vertices[0].position }
  simplex.tell(value)
  simplex
}

// Takes the value at `trial`, which is infinite for a failure, and chooses the next trial.
pub fn Simplex.tell(edit self, value: F64) {
  tried = Vertex { position: @trial, value }
  match copy @move {
    :place(at) => {
      @vertices[at] = tried
      if at < @dimensions() { @place(at + 1) } else { @reflect() }
    }
    :reflect => @follow_reflection(tried)
    :expand(reflected) => @replace_worst(if value < reflected.value { tried } else { reflected })
    :contract(rival) => if value < rival.value { @replace_worst(tried) } else { @shrink() }
  }
}

// Returns how far the other vertices get from the first, along each axis.
pub fn Simplex.extents(self) -> List<F64> {
  var extents = List.filled(@dimensions(), 0.0)
  for vertex in @vertices {
    for axis, x in vertex.position {
      extents[axis] = max(extents[axis], (x - @vertices[0].position[axis]).abs())
    }
  }

  extents
}

fn Simplex.dimensions(self) -> Size { @vertices.size - 1 }

// With more than two dimensions, the usual factors flatten the simplex. These are Gao and Han's.
fn Simplex.boldness(self) -> F64 { 1.0 / F64(max(@dimensions(), 2)) }

fn Simplex.place(edit self, at: Size) {
  @move = :place(at)
  @trial = @vertices[at].position
}

// The sort is stable, so a new vertex comes after those that it ties with.
fn Simplex.reflect(edit self) {
  @vertices.sort_by(vertex => vertex.value)
  @aim(:reflect, -1.0)
}

fn Simplex.follow_reflection(edit self, take reflected: Vertex) {
  [.., second_worst, worst] = @vertices else panic("a simplex that moves has two vertices")
  contraction = 0.75 - @boldness() / 2.0
  if reflected.value < @vertices[0].value {
    @aim(:expand(reflected), -1.0 - 2.0 * @boldness())
  } else if reflected.value < second_worst.value {
    @replace_worst(reflected)
  } else if reflected.value < worst.value {
    @aim(:contract(reflected), -contraction)
  } else {
    @aim(:contract(worst), contraction)
  }
}

// Tries a position on the line from the mean of the other vertices, at 0, to the worst, at 1.
fn Simplex.aim(edit self, take move: Move, factor: F64) {
  count = @dimensions()
  mean = List.filled_by(count, axis => {
    @vertices[..count].sum(vertex => vertex.position[axis]) / F64(count)
  })

  @move = move
  @trial = along(mean, @vertices[count].position, factor)
}

fn Simplex.replace_worst(edit self, take vertex: Vertex) {
  @vertices[@dimensions()] = vertex
  @reflect()
}

fn Simplex.shrink(edit self) {
  (best, factor) = (@vertices[0].position, 1.0 - @boldness())
  for edit vertex in @vertices[1..] { vertex.position = along(best, vertex.position, factor) }
  @place(1)
}

fn along(from: [F64], to: [F64], factor: F64) -> List<F64> {
  List.filled_by(from.size, axis => from[axis] + factor * (to[axis] - from[axis]))
}
