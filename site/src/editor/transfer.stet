// Passes the desk's rules from one clerk's browser to another's, as a file.
import browser
import icons { Icon }
import json
import uploads
import widgets/toasts
import ../rules/desk { Desk }
import ../store

fn download() {
  Files.download(File([json.pretty(json.encode(store.rules))], "desk-rules.json"))
}

action load(file: File) {
  queue if running

  text = await Files.read_text(file)
  if text is some(written) and json.try_decode<Desk>(written) is some(loaded) {
    store.replace_rules(loaded)
    toasts.show("Loaded the rules from that file.", kind: :success)
  } else {
    toasts.show("That isn't a file of desk rules, so nothing was changed.", kind: :error)
  }
}

pub view TransferButtons() {
  <button class="ghost small" on.click={download()}>
    <Icon name={icons.download}/>"Save to a file"
  </button>
  <uploads.FileButton
    class="ghost small"
    accept=".json"
    multiple={false}
    on.files={for file in value { load(file) }}
  >
    <Icon name={icons.upload}/>"Load a file"
  </uploads.FileButton>
}
