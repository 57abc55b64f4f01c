// Joins each clip of the edit to the same clip in the tidied macro.
import ../rules/clips { Clip, clips_of }
import ../state/project
import ./scale { Scale }

pub view Ribbons() {
  <svg class="ribbons" viewBox="0 0 100 10" preserveAspectRatio="none" aria-hidden="true">
    for clip in clips_of(project.tidied) {
      if clip.kind != :modifier { <Ribbon clip={clip}/> }
    }
  </svg>
}

view Ribbon(clip: Clip) {
  live above = Scale { length: project.edited.length }
  live below = Scale { length: project.tidied.length }

  fn was_at(position: Size) -> F64 {
    @above.percent(project.edited.events[project.cleaned.kept[position]].at)
  }

  (a, b) = (was_at(clip.first), was_at(clip.last))
  (c, d) = (@below.percent(clip.from), @below.percent(clip.to))

  <path class="tone-{clip.kind.name}" d="M{a} 0C{a} 5 {c} 5 {c} 10H{d}C{d} 5 {b} 5 {b} 0Z"/>
}
