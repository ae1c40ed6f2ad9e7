// What the screens about requests share.
import ../../src/progress { Progress, Status }
import ./tiles { Tone }

pub table status_label(status: Status) -> Str {
  :open            => "Open"
  :partly_declined => "Partly declined"
  :declined        => "Declined"
  :fulfilled       => "Fulfilled"
}

pub view StatusBadge(status: Status) {
  <span
    class="badge"
    class.success={status is :fulfilled}
    class.danger={status is :declined | :partly_declined}
  >
    {status_label(status)}
  </span>
}

// The characters that have been released since the request was made.
pub fn arrived(progress: Progress) -> List<Char> {
  progress.deliveries.flat_map(delivery => delivery.characters).sorted()
}

pub fn tone_of(progress: Progress, missing: Char) -> Tone {
  if progress.refusals.any(refusal => refusal.characters.has(missing)) {
    :declined
  } else {
    :missing
  }
}

pub view Meter(progress: Progress) {
  live done = arrived(progress).size
  live total = @done + progress.missing.size

  <div class="meter">
    if @total == 0 {
      <small>"The font already had all that this needs."</small>
    } else {
      <progress aria-label="Released" value={@done} max={@total}></progress>
      <small>"{@done} of {@total} released"</small>
    }
  </div>
}
