test "every face of a solid looks outward, however the solid is turned" {
  var scene = Scene {}
  stand = geometry.at(point(3, 1, -2)).turned(each(0.0, 2.0)).tipped(each(0.0, 1.0)).rolled(4)
  scene.block(stand, 1, 2, 3, white)
  scene.ball(stand, 2, white)
  scene.bar(stand.origin, stand.point(1, 2, 3), 0.2, white)

  expect scene.pieces.map(piece => piece.marks.size) == [6, 20, 6]
  for piece in scene.pieces {
    for mark in piece.marks {
      :face(corners, _) = mark else panic("a solid has only faces")
      normal = (corners[1] - corners[0]).cross(corners[2] - corners[1])
      expect normal.dot(corners[0] - piece.center) > 0
    }
  }
}
