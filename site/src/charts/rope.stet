// The curve itself, with its pins and the room that it has to move in.
import ./plot { Piece, points_text }

// `children` are drawn behind the curve.
pub view RopeChart(width: F64, height: F64, pieces: [Piece], children: view(), ...svg) {
  <svg class="chart" viewBox="0 0 {width} {height}" role="group" ...>
    children()
    for piece in pieces {
      <polygon class="room" points={points_text(piece.room())}/>
      <polyline class="rope" points={points_text(piece.line())}/>
    }
    if pieces.first() is some(first) {
      <circle class="pin" cx={first.start.x} cy={first.start.y} r="4.5"/>
    }
    for piece in pieces {
      <circle class="pin" cx={piece.end.x} cy={piece.end.y} r="4.5"/>
    }
  </svg>
}
