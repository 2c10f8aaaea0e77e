// Saves all of the desk's rules to a file, and replaces them with a file's or the samples.
import browser
import icons { Icon }
import json
import uploads
import widgets/dialog
import widgets/toasts
import ../rules/desk { Desk }
import ../rules/sample { sample_desk }
import ../state/proposal { Replacement }
import ../state/store
import ../words

fn download() {
  store.catch_up()
  if store.unreadable is some(text) {
    Files.download(File([text], "unreadable-desk-rules.json"))
  } else {
    Files.download(File([json.pretty(json.encode(store.rules))], "desk-rules.json"))
  }
}

action load(file: File) {
  queue if running

  text = await Files.read_text(file)
  if text is some(written) and json.try_decode<Desk>(written) is some(loaded) {
    proposal.propose(Replacement { desk: loaded, is_from_file: true })
  } else {
    toasts.show("That isn't a file of desk rules, so nothing was changed.", kind: :error)
  }
}

pub view TransferButtons() {
  <button class="ghost small" on.click={download()}>
    <Icon name={icons.download}/>
    if store.unreadable is none { "Save to a file" } else { "Save the unreadable text" }
  </button>
  <uploads.FileButton
    class="ghost small"
    accept=".json"
    multiple={false}
    on.files={for file in value { load(file) }}
  >
    <Icon name={icons.upload}/>"Load a file"
  </uploads.FileButton>
  <button
    class="ghost small"
    disabled={store.unreadable is none and store.rules == sample_desk()}
    on.click={proposal.propose(Replacement { desk: sample_desk(), is_from_file: false })}
  >
    <Icon name={icons.rotate_ccw}/>"Restore the samples"
  </button>
}

pub view UnreadableWarning() {
  if store.unreadable is not none {
    <div class="unreadable" data-tone="late">
      <p role="alert"><Icon name={icons.triangle_alert}/>{words.samples_warning}</p>
      <div class="row"><TransferButtons/></div>
    </div>
  }
}

pub view ReplaceQuestion() {
  if proposal.pending is some(replacement) {
    source = if replacement.is_from_file { "those in the file" } else { "the samples" }
    <dialog.AlertDialog
      class="confirm"
      aria-labelledby="replace-title"
      aria-describedby="replace-detail"
      on.close={proposal.cancel()}
    >
      <h2 id="replace-title">"Replace all of the desk's rules?"</h2>
      <p id="replace-detail">
        "All of the desk's rules will be replaced with {source}. "
        "To keep the present ones, save them to a file first."
      </p>
      <div class="confirm-buttons">
        <button on.click={download()}>"Save the present ones"</button>
        <button autofocus on.click={proposal.cancel()}>"Cancel"</button>
        <button class="danger" on.click={proposal.accept()}>"Replace them"</button>
      </div>
    </dialog.AlertDialog>
  }
}
