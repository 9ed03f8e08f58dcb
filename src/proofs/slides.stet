// Why the lowest of its features' limits is a slide's highest threshold.
part of slides

// Whether the feature, if it's sharp now, stays so at each threshold that the Ceiling allows.
spec fn protects(ceiling: Ceiling?, stored: Evidence, target: Target) -> Bool {
  if stored.is_ever_sharp(target) {
    ceiling is some(found) and every threshold: u16 {
      if threshold <= found.threshold { stored.with_threshold(threshold).is_ever_sharp(target) }
    }
  }
}

proof fn is_the_limit(lowest: Ceiling?, stored: Evidence) {
  require if lowest is some(ceiling) { ceiling.is_set_by_its_feature(stored) }
  require every target: Target {
    if stored.is_marked(target) { protects(lowest, stored, target) }
  }

  claim every threshold: u16 {
    stored.allows_threshold(threshold)
      == if lowest is some(ceiling) { threshold <= ceiling.threshold }
  }
}
