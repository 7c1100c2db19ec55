// Starting another costume, and keeping one in a file.
import browser
import icons { Icon }
import json
import uploads
import widgets/dialog
import widgets/menus { Menu, MenuItem }
import widgets/toasts
import ../handling
import ../long_search
import ../rules/project { Project }
import ../rules/samples
import ../screens { Screen }
import ../workroom

// The largest costume makes a file of well under this many bytes.
const max_file_size = 1_000_000

pub view CostumeFiles() {
  <section aria-label="This costume">
    <h2>"This costume"</h2>
    <div class="row">
      <Menu class="small">
        view label() { <Icon name={icons.plus}/>"New" }
        <MenuItem on.click={begin(workroom.current.emptied(), :pieces)}>
          "Blank, on this cloth"
        </MenuItem>
        <MenuItem on.click={begin(samples.womens_chorus(), :cutting)}>"Sample gown"</MenuItem>
        <MenuItem on.click={begin(samples.mens_chorus(), :cutting)}>
          "Sample waistcoat and trews"
        </MenuItem>
      </Menu>
      <uploads.FileButton
        class="small"
        accept=".json,application/json"
        multiple={false}
        on.files={for file in value { open(file) }}
      >
        <Icon name={icons.folder_open}/>"Open"
      </uploads.FileButton>
      <button class="small" on.click={save()}><Icon name={icons.download}/>"Save"</button>
    </div>
    <p class="hint">
      "This browser remembers the open costume. Save it to a file to keep several."
    </p>
  </section>
}

// A new costume keeps the units that the buyer has chosen.
action begin(take fresh: Project, screen: Screen) {
  skip if running

  if not await replace_with(Project { ..fresh, units: workroom.units }) { return }
  screens.show(screen)
  long_search.request(workroom.chorus.sizes.keys())
}

action open(file: File) {
  skip if running

  text: Text? = if Files.size(file) <= max_file_size { await Files.read_text(file) } else { none }
  if text is some(contents) and project.read_file(contents) is some(opened) {
    if not await replace_with(opened.project) { return }
    screens.show(:cutting)

    // Cuts that were in each other's way have only been put wherever there was room.
    long_search.request(opened.moved)
  } else {
    toasts.show("That file isn't a costume from this page, so nothing has changed.", kind: :error)
  }
}

// Undo is forgotten at a reload, so this asks before it replaces anything that somebody entered.
fn replace_with(take next: Project) -> Bool {
  if samples.would_lose_work(workroom.current, next) {
    detail = "What you've entered will go, unless you've saved it to a file."
    if not await dialog.confirm("Replace this costume?", detail: detail, accept: "Replace") {
      return false
    }
  }

  handling.select(none)
  workroom.replace(next)
  true
}

fn save() {
  name = if workroom.current.title.is_blank() { "costume" } else { workroom.current.title }
  Files.download(File([json.encode(workroom.current.saved())], "{name}.json"))
}
