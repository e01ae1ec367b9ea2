import widgets/tabs
import widgets/toasts
import ./state/cursor { Screen }
import ./state/store
import ./views/calendar { Calendar }
import ./views/day_panel { DayPanel }
import ./views/history { History }
import ./views/outlook { Outlook }
import ./views/queries { Queries }
import ./views/scores { Scorecard }
import ./views/symptoms { Symptoms }

view Page() {
  <div class="page">
    <Masthead/>
    if store.is_sample { <SampleBanner/> }
    <main>
      <tabs.Panel id="screens">
        match cursor.screen {
          :calendar => <CalendarScreen/>
          :cycles => <History/>
          :symptoms => <Symptoms/>
          :scorecard => <Scorecard/>
        }
      </tabs.Panel>
    </main>
    <footer class="small-print">
      "Windows are estimates from your own entries. This diary gives no contraceptive or medical advice."
    </footer>
    <toasts.ToastList/>
  </div>
}

view Masthead() {
  <header class="masthead">
    <h1><span class="logo"></span>"Cycle Calendar"</h1>
    <tabs.Tabs
      id="screens"
      aria-label="Screens"
      items={Screen.all}
      selected={cursor.screen}
      on.select={cursor.show(value)}
    >
      view label(screen) { {screen.label} }
    </tabs.Tabs>
  </header>
}

view CalendarScreen() {
  <div class="diary">
    <Outlook/>
    <Calendar/>
    <Queries/>
    <DayPanel key={cursor.open_day} day={cursor.open_day}/>
  </div>
}

view SampleBanner() {
  <div class="banner" role="status">
    <span><strong>"This is a sample diary."</strong>" Try anything: none of it is saved."</span>
    <button class="small primary" on.click={store.show_sample(false)}>"Back to my diary"</button>
  </div>
}
