// Says when a turn couldn't be saved, and when another tab's save has taken its place.
import ../saving

pub view SaveNotices() {
  // This takes the focus from a notice that's dismissed.
  <div class="save-notices" tabindex="-1">
    // The key makes each failure a new alert, so that a screen reader hears every one.
    if saving.warns_of_failure {
      <Notice key={saving.failures} on.dismiss={saving.dismiss_failure()}>
        "Your changes couldn't be saved on this device."
      </Notice>
    }
    for loss in saving.losses {
      <Notice on.dismiss={saving.dismiss_loss(loss.number)}>
        "Another tab changed {loss.name}, so this tab lost "
        "{loss.turns.with_noun("unsaved turn", "unsaved turns")} there."
      </Notice>
    }
  </div>
}

view Notice(children: view(), on.dismiss) {
  <p class="notice" role="alert">
    <span>children()</span> " " <button class="link" on.click={on.dismiss()}>"Dismiss"</button>
  </p>
}
