// Says which figures weren't changed, where their own fields can't be seen.
import ../rules/typed_figure { reason }
import ../state/refusals
import ./figure_field { label_of }

pub view RefusalNotice() {
  if not refusals.recent.is_empty() {
    <div class="alert danger refused-figures" role="alert">
      for it in refusals.recent {
        <p>"“{label_of(it.figure)}” wasn't changed. {reason(it.figure, it.why)}"</p>
      }
    </div>
  }
}
