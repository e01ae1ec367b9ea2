import ./views/calendar { Calendar }

view Page() {
  <div class="page">
    <header class="masthead"><h1>"Cycle Calendar"</h1></header>
    <main><Calendar/></main>
    <footer class="small-print">
      "Windows are estimates from your own entries. This diary gives no contraceptive or medical advice."
    </footer>
  </div>
}
