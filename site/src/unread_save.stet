// The notice that offers back a save that can't be read.
import browser
import ./saving

pub view UnreadSave() {
  if saving.has_unread {
    <div class="alert warning" role="alert">
      <p>
        if saving.is_sample_standing_in {
          "Your saved plan couldn't be read, so this is the sample."
        } else {
          "An earlier plan couldn't be read."
        }
      </p>
      <div class="row">
        <button class="small" on.click={download()}>"Download it"</button>
        <button class="small" on.click={saving.discard_unread()}>"Discard it"</button>
      </div>
    </div>
  }
}

fn download() {
  text = saving.unread_text() else return
  Files.download(File([text], "orbiter-plan-unread.json"))
}
