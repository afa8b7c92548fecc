// What's claimed of the network that a park's trails become, and its lemmas. None of this runs.
part of park

// A link is never long enough to cut a corner: it's 4 m at most, and 3 cm for rounding.
pub proof fn links_are_short(area: Park, from: PointId, to: PointId) {
  require is_link(area, from, to)
  claim distance(area.points[from].position, area.points[to].position) <= 403

  prove every line in area.laid {
    every index in 1..line.points.size {
      geometry.squared_distance(
        area.points[line.points[index - 1]].position,
        area.points[line.points[index]].position,
      ) < 404 * 404
    }
  } by {
    geometry.parts_are_short(
      area.points[line.points[index - 1]].position,
      area.points[line.points[index]].position,
      line.start,
      line.end,
      index,
      line.points.size - 1,
    )
  }

  prove are_linked(area.points, from, to)
  prove geometry.squared_distance(area.points[from].position, area.points[to].position) < 404 * 404
}

// A trail can be walked from its first corner to its last, through all the others.
pub proof fn trails_are_connected(area: Park, trail: Trail) {
  require area.trails.has(trail) and trail.corners.size >= 2
  claim area.runs_through(area.along(trail.corners), trail.corners)

  follows_corners(area, trail.corners, trail.corners.size)
}

// Whether a path keeps to the links from the first of these corners to the last, and has them all.
spec fn Park.runs_through(self, path: [PointId], corners: [Position]) -> Bool {
  corners.size > 0
    and (every corner in corners { @corners.get(corner) is some(id) and path.has(id) })
    and connects(self, path, @corner(corners[0]), @corner(corners[corners.size - 1]))
}

spec fn Park.corner(self, position: Position) -> PointId { @corners.get(position) else 0 }

// The points of the lines from each of these corners to the next.
spec fn Park.along(self, corners: [Position]) -> [PointId] {
  if corners.size == 0 { return [] }
  if corners.size == 1 { return [@corner(corners[0])] }
  @along(corners[..corners.size - 1])
    + @onward(corners[corners.size - 2], corners[corners.size - 1])
}

// The points after one corner, up to and including the next.
spec fn Park.onward(self, from: Position, to: Position) -> [PointId] {
  if @laid.first_where(line => line.start == from and line.end == to) is some(line) {
    return line.points[1..]
  }

  if @laid.first_where(line => line.start == to and line.end == from) is some(line) {
    return line.points.reversed()[1..]
  }

  []
}

proof fn follows_line(area: Park, from: Position, to: Position) {
  require area.corners.has(from) and (from == to or has_line(area.laid, from, to))
  claim connects(
    area,
    [area.corner(from)] + area.onward(from, to),
    area.corner(from),
    area.corner(to),
  )

  prove every line in area.laid {
    every index in 1..line.points.size {
      is_link(area, line.points[index - 1], line.points[index])
        and is_link(area, line.points[index], line.points[index - 1])
    }
  } by {
    prove are_adjacent(line.points, line.points[index - 1], line.points[index])
    prove are_adjacent(line.points, line.points[index], line.points[index - 1])
    prove are_linked(area.points, line.points[index - 1], line.points[index])
    prove are_linked(area.points, line.points[index], line.points[index - 1])
  }
}

proof fn follows_corners(area: Park, corners: [Position], count: Size) {
  require 1 <= count <= corners.size
    and corners.size >= 2
    and is_laid(corners, area.laid, area.corners)
  claim area.runs_through(area.along(corners[..count]), corners[..count])

  if count > 1 {
    follows_corners(area, corners, count - 1)
    follows_line(area, corners[count - 2], corners[count - 1])
  }
}

// The length of the straight lines from each of these corners to the next.
pub spec fn length_through(corners: [Position]) -> Int {
  if corners.size < 2 { return 0 }
  length_through(corners[..corners.size - 1])
    + distance(corners[corners.size - 2], corners[corners.size - 1])
}

// The points that were laid from one corner to another, in order and including both ends.
spec data Line { start: Position, end: Position, points: List<PointId> }

spec fn Line.first(self) -> PointId? { @points.first() }
spec fn Line.last(self) -> PointId? { @points.last() }

// Whether a line's points divide it into equal parts of no more than 4 m.
spec fn Line.is_straight(self, points: [Point]) -> Bool {
  parts = @points.size - 1
  parts >= 1
    and distance(@start, @end) <= 400 * parts
    and (every index, id in @points {
      id < points.size and is_part_way(points[id].position, @start, @end, index, parts)
    })
    and points[@points[0]].position == @start
    and points[@points[parts]].position == @end
}

// Whether two points come one after the other, in either order.
spec fn are_adjacent(ids: [PointId], one: Int, other: Int) -> Bool {
  any index in 1..ids.size {
    (ids[index - 1] == one and ids[index] == other)
      or (ids[index - 1] == other and ids[index] == one)
  }
}

spec fn are_linked(points: [Point], from: Int, to: PointId) -> Bool {
  0 <= from < points.size and points[from].neighbors.has(to)
}

// Two points are linked just when they're adjacent on a line.
spec fn links_follow(lines: [Line], points: [Point]) -> Bool {
  every from: PointId {
    every to: PointId {
      are_linked(points, from, to) == any line in lines { are_adjacent(line.points, from, to) }
    }
  }
}

// A point between a line's ends is on no other line.
spec fn meet_only_at_ends(lines: [Line]) -> Bool {
  every one in 0..lines.size {
    every other in 0..lines.size {
      every inner in 1..lines[one].points.size - 1 {
        every index in 0..lines[other].points.size {
          if lines[one].points[inner] == lines[other].points[index] {
            one == other and inner == index
          }
        }
      }
    }
  }
}

// Each line begins and ends at the one point that its corner has.
spec fn share_corners(lines: [Line], corners: Map<Position, PointId>, points: [Point]) -> Bool {
  (every position, id in corners { id < points.size and points[id].position == position })
    and every line in lines {
      corners.get(line.start) == line.first() and corners.get(line.end) == line.last()
    }
}

spec fn Line.is_drawn_by(self, corners: [Position]) -> Bool {
  any index in 1..corners.size { corners[index - 1] == @start and corners[index] == @end }
}

spec fn has_line(lines: [Line], one: Position, other: Position) -> Bool {
  any line in lines {
    (line.start == one and line.end == other) or (line.start == other and line.end == one)
  }
}

// Whether there's a line from each of a trail's corners to the next.
spec fn is_laid(trail: [Position], lines: [Line], corners: Map<Position, PointId>) -> Bool {
  every index in 1..trail.size {
    corners.has(trail[index - 1])
      and corners.has(trail[index])
      and (trail[index - 1] == trail[index] or has_line(lines, trail[index - 1], trail[index]))
  }
}

spec fn Builder.is_sound(self) -> Bool {
  (every line in @laid { line.is_straight(@points) })
    and links_follow(@laid, @points)
    and meet_only_at_ends(@laid)
    and share_corners(@laid, @corners, @points)
    and every line in @laid {
      every inner in 1..line.points.size - 1 {
        every _, id in @corners { line.points[inner] != id }
      }
    }
}

// Each pair of corners that the builder takes to be joined has a line.
spec fn Builder.knows_its_lines(self) -> Bool {
  every pair in @lines {
    pair.0 < @points.size
      and pair.1 < @points.size
      and has_line(@laid, @points[pair.0].position, @points[pair.1].position)
  }
}

spec fn keeps_positions(before: [Point], after: [Point]) -> Bool {
  before.size <= after.size and every id, point in before { after[id].position == point.position }
}

spec fn keeps_corners(before: Map<Position, PointId>, after: Map<Position, PointId>) -> Bool {
  every position, id in before { after.get(position) == id }
}

// Whether the only new links are those along `ids`.
spec fn adds_links(before: [Point], after: [Point], ids: [PointId]) -> Bool {
  every from: PointId {
    every to: PointId {
      are_linked(after, from, to) == (are_linked(before, from, to) or are_adjacent(ids, from, to))
    }
  }
}
