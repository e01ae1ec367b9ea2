import site
import widgets/dialog
import widgets/tabs
import ./rules/diary { Diary }
import ./rules/journal { Journal }
import ./rules/sample
import ./state/clock
import ./state/cursor { Screen }
import ./state/edits
import ./state/store
import ./views/banners { Banners }
import ./views/calendar { Calendar }
import ./views/day_panel { DayPanel }
import ./views/future_days { FutureDaysNotice }
import ./views/history { History }
import ./views/messages { Messages }
import ./views/outlook { Outlook }
import ./views/pause_form { PauseDialog }
import ./views/pauses { PauseList }
import ./views/queries { Queries }
import ./views/scores { Scorecard }
import ./views/symptoms { Symptoms }
import ./views/your_data { YourData }

const config = site.Config {
  base: "./",
  offline: site.Offline { files: ["icon.png"] },
  install: site.Install { name: "Cycle Calendar", icon: "icon.png", theme_color: "#faf5f0" },
}

// The diary is never erased or replaced without a yes, and nothing else writes to it but her edits.
claim before edits.erase() { dialog.confirm returned true }
claim before edits.restore(_) { dialog.confirm returned true }

claim never uses Storage.set except [
  edits.erase,
  edits.restore,
  edits.set_flow,
  edits.set_non_period,
  edits.put_back,
  edits.clear_future_day,
  edits.set_answer,
  edits.set_pause,
  edits.remove_pause,
  edits.set_symptom,
  edits.set_text,
]

// A day that hasn't come may be real, so it's only cleared after a yes.
claim before Diary.clear_future_day(_, _, _) { dialog.confirm returned true }

// A pause is only removed after a yes.
claim before Diary.remove_pause(_, _, _) { dialog.confirm returned true }

// Apart from the sample's, each entry gets a date that its own event read from the device.
claim before Diary.mark(_, _, _, _, today) { clock.read_date returned today }
claim before Diary.set_flow(_, _, _, today) { clock.read_date returned today }
claim before Diary.set_non_period(_, _, _, today) { clock.read_date returned today }
claim before Diary.clear_future_day(_, _, today) { clock.read_date returned today }
claim before Diary.set_answer(_, _, _, today) { clock.read_date returned today }
claim before Diary.set_pause(_, _, _, today) { clock.read_date returned today }
claim before Diary.remove_pause(_, _, today) { clock.read_date returned today }

claim never uses Journal.record except [
  Diary.mark,
  Diary.clear_future_day,
  Diary.set_answer,
  Diary.set_pause,
  Diary.remove_pause,
  sample.sample_diary,
]

view Page() {
  <div class="page">
    <Masthead/>
    <Banners/>
    <main>
      <tabs.Panel id="screens">
        match cursor.screen {
          :calendar => <CalendarScreen/>
          :cycles => <History/>
          :symptoms => <Symptoms/>
          :scorecard => <Scorecard/>
          :your_data => <YourData/>
        }
      </tabs.Panel>
    </main>
    <footer class="small-print">
      "Windows are estimates from your own entries. This diary gives no contraceptive or medical advice."
    </footer>
    <PauseDialog/>
    <dialog.ConfirmDialog/>
    <Messages/>
  </div>
}

view Masthead() {
  <header class="masthead">
    <h1><span class="logo"></span>"Cycle Calendar"</h1>
    <tabs.Tabs
      id="screens"
      aria-label="Screens"
      items={Screen.all}
      selected={cursor.screen}
      on.select={cursor.show(value)}
    >
      view label(screen) { {screen.label} }
    </tabs.Tabs>
  </header>
}

view CalendarScreen() {
  <FutureDaysNotice/>
  <div class="diary">
    <Outlook/>
    <Calendar key={store.is_sample}/>
    <Queries/>
    <DayPanel key={cursor.open_day} day={cursor.open_day}/>
  </div>
  <PauseList/>
}
