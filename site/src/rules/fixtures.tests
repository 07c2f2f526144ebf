import ./kinds { Kind }
import ./practice { Practice }

pub fn practiced(kind: Kind, times: Int) -> Practice {
  var skill = Practice()
  for _ in 0..times { skill.record(kind) }
  skill
}
