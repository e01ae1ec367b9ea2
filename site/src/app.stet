import widgets/toasts
import ./state/cursor
import ./state/store
import ./views/calendar { Calendar }
import ./views/day_panel { DayPanel }
import ./views/outlook { Outlook }
import ./views/queries { Queries }

view Page() {
  <div class="page">
    <header class="masthead"><h1>"Cycle Calendar"</h1></header>
    if store.is_sample { <SampleBanner/> }
    <main class="diary">
      <Outlook/>
      <Calendar/>
      <Queries/>
      <DayPanel key={cursor.open_day} day={cursor.open_day}/>
    </main>
    <footer class="small-print">
      "Windows are estimates from your own entries. This diary gives no contraceptive or medical advice."
    </footer>
    <toasts.ToastList/>
  </div>
}

view SampleBanner() {
  <div class="banner" role="status">
    <span><strong>"This is a sample diary."</strong>" Try anything: none of it is saved."</span>
    <button class="small primary" on.click={store.show_sample(false)}>"Back to my diary"</button>
  </div>
}
