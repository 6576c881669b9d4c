// A check for tests that needs a Trail's private points. The others are in helpers/.

// Whether neighbors would be well apart wherever they were along the trail. If not, the chain could
// only keep its spacing by never crawling that far.
pub fn can_be_crawled(trail: Trail) -> Bool {
  for i in steps_per_link..trail.points.size {
    gap = trail.points[i].distance_to(trail.points[i - steps_per_link])
    if not (12.0 <= gap <= 40.0) { return false }
  }

  true
}
