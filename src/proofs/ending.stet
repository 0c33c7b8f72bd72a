// Why the cubes that each core writes add up to the whole.

part of ending

proof fn pieces_add_up(pieces: [Piece], starts: [Int], cubes: [Cube], done: Int) {
  require are_starts_of(starts, pieces.map(piece => piece.choice.size)),
    starts[pieces.size] == cubes.size
  require are_written(pieces, starts, cubes, pieces.size), 0 <= done <= pieces.size
  require every piece in pieces { piece.is_sound() and is_boundless(piece.level.parents.box) }
  claim points_in(cubes[..starts[done]])
    == pieces[..done].sum(piece => piece.level.parents.points())

  if done > 0 {
    pieces_add_up(pieces, starts, cubes, done - 1)
    (piece, start) = (pieces[done - 1], starts[done - 1])
    own = cubes[start..starts[done]]
    piece_adds_up(piece, own)
  }
}

proof fn piece_adds_up(piece: Piece, cubes: [Cube]) {
  require piece.is_sound(), is_boundless(piece.level.parents.box), cubes.size == piece.choice.size
  require every i in 0..cubes.size { piece.allows(i, cubes[i].count) }
  claim points_in(cubes) == piece.level.parents.points()

  if piece.decode() returns run {
    layer.inside_is_all_shown(run)
    prove run.counts().size == cubes.size
    prove every i in 0..cubes.size { cubes[i].count == run.counts()[i] } by {
      unfold piece.allows(i, cubes[i].count)
    }
  }
}
