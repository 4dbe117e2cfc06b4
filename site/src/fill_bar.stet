// A quota's places, drawn as a bar.

pub view FillBar(completed: Int, held: Int, cap: Int) {
  if cap == 0 {
    <span class="muted">"Kept out"</span>
  } else {
    <div class="fill" role="img" aria-label="{completed} completed and {held} held, of {cap}">
      <span class="completed" style.width="{percent_of(completed, cap)}%"></span>
      <span class="held" style.width="{percent_of(held, cap)}%"></span>
    </div>
  }
}

pub view FillLegend() {
  <div class="row legend" aria-hidden="true">
    <small><i class="completed"></i>"Completed"</small>
    <small><i class="held"></i>"Held"</small>
    <small><i class="open"></i>"Open"</small>
  </div>
}

fn percent_of(part: Int, whole: Int) -> F64 { F64(part) * 100.0 / F64(whole) }
