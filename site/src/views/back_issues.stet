import widgets/dialog
import ../archive
import ../press

pub view BackIssues(on.close) {
  <dialog.Sheet side={:right} aria-label="Back issues" on.close={on.close()}>
    <div class="stack">
      <div class="row">
        <h2>"Back issues"</h2>
        <button class="end" on.click={on.close()}>"Close"</button>
      </div>
      if archive.newest_first.is_empty() {
        <p class="muted">
          "Nothing has gone to press yet. Each headline that you solve and print is kept here."
        </p>
      }
      for clipping in archive.newest_first {
        <button class="plain clipping" on.click={press.reprint(clipping.id)}>
          <b>{clipping.headline}</b>
          " "
          <span>"{clipping.id.edition.title} edition, No. {clipping.id.number}"</span>
        </button>
      }
    </div>
  </dialog.Sheet>
}
