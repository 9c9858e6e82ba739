// Says which figures weren't changed, where their own fields can't be seen.
import ../rules/typed_figure { reason }
import ../state/refusals

pub view RefusalNotice() {
  if not refusals.recent.is_empty() {
    <div class="alert danger refused-figures" role="alert">
      for it in refusals.recent {
        <p>"“{it.figure.label()}” wasn't changed. {reason(it.figure, it.why)}"</p>
      }
    </div>
  }
}
