const gaps = Gaps { across: 10.0, down: 20.0 }

fn square(row: Size) -> Node { Node { row, width: 40.0, height: 40.0 } }

test "a diamond is drawn symmetrically, with lines from edge to edge" {
  drawn =
    arrange([square(0), square(1), square(1), square(2)], [(0, 1), (0, 2), (1, 3), (2, 3)], gaps)
  expect drawn.frames.map(frame => (frame.x, frame.y))
    == [(25.0, 0.0), (0.0, 60.0), (50.0, 60.0), (25.0, 120.0)]
  expect drawn.paths[0].starts_with("M45.0 40") and drawn.paths[0].contains("20.0 60")
}

test "boxes never overlap or leave the drawing" (sizes: List<u8>, pairs: List<(u8, u8)>) {
  nodes = sizes.map(size => Node { row: size % 5, width: F64(size) + 1.0, height: 30.0 })
  ends = if nodes.is_empty() {
    []
  } else {
    pairs.map(((a, b)) => (Int(a) % nodes.size, Int(b) % nodes.size))
  }

  drawn = arrange(nodes, ends.filter(((a, b)) => nodes[a].row < nodes[b].row), gaps)
  for i, a in drawn.frames {
    expect a.x > -0.001 and a.x + a.width < drawn.width + 0.001 and a.y + a.height <= drawn.height
    for b in drawn.frames[..i] {
      expect a.y != b.y or a.x + a.width < b.x or b.x + b.width < a.x
    }
  }
}
