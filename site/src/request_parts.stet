// What the screens about requests share.
import ../../src/progress { Progress, Status }

pub table status_label(status: Status) -> Str {
  :open      => "Open"
  :fulfilled => "Fulfilled"
}

pub view StatusBadge(status: Status) {
  <span class="badge" class.success={status is :fulfilled}>{status_label(status)}</span>
}

// The characters that have been released since the request was made.
pub fn arrived(progress: Progress) -> List<Char> {
  progress.deliveries.flat_map(delivery => delivery.characters).sorted()
}

pub view Meter(progress: Progress) {
  live done = arrived(progress).size
  live total = @done + progress.missing.size

  <div class="meter">
    if @total == 0 {
      <small>"The font already had all that this needs."</small>
    } else {
      <progress aria-label="Released" value={@done} max={@total}></progress>
      <small>"{@done} of {@total} released"</small>
    }
  </div>
}
