// Picks out the distinct explanations of a reading. Most candidates are a few meters along the
// trail from a better one, and tell the same story.
import ./matching { Step }
import ./park { Park, PointId }

// `rank` is none if the point is out of reach.
pub data Rival { point: PointId, rank: Size? }

// Every nearby trail point, best first.
pub fn all_points(step: Step) -> List<Rival> {
  reached = List.filled_by(step.candidates.size, rank => {
    Rival { point: step.candidates[rank].point, rank }
  })

  reached + step.out_of_reach.map(point => Rival { point, rank: none })
}

// The nearby trail points that have no better neighbor, best first.
pub fn distinct(area: Park, step: Step) -> List<Rival> {
  var rivals = List<Rival>(), better = Set<PointId>()
  for rival in all_points(step) {
    if not area.points[rival.point].neighbors.any(point => better.has(point)) { rivals.push(rival) }
    better.add(rival.point)
  }

  rivals
}

// How likely each rival is, as a percentage of them all.
pub fn odds(step: Step, rivals: [Rival]) -> List<F64> {
  weights = rivals.map(rival => {
    rank = rival.rank else return 0.0
    (F64(step.candidates[0].total - step.candidates[rank].total) / 100.0).exp()
  })

  total = weights.sum()
  weights.map(weight => 100.0 * weight / total)
}
