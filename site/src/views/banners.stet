// Notices that stay up for as long as what's on show isn't what's saved.
import browser
import ../state/damaged
import ../state/saved
import ../state/store

pub view Banners() {
  if store.is_sample {
    <SampleBanner/>
  } else if saved.has_failed {
    <div class="banner" role="alert">
      "Your latest changes couldn’t be saved in this browser. Download a backup from Your data before you leave."
    </div>
  } else if saved.is_unreadable {
    <div class="banner" role="alert">
      "Your saved diary couldn’t be read. You can restore a backup from Your data."
      <button
        class="small"
        on.click={Files.download(File([saved.stored_text() else ""], "calendar-damaged.json"))}
      >
        "Download what’s there"
      </button>
    </div>
  }
}

view SampleBanner() {
  <div class="banner" role="status">
    <span><strong>"This is a sample diary."</strong>" Try anything: none of it is saved."</span>
    <button class="small primary" on.click={store.show_sample(false)}>"Back to my diary"</button>
  </div>
}
