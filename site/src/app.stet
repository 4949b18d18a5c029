import ./views/street { StreetCanvas }

view Page() {
  <main class="light">
    <div class="stage"><StreetCanvas/></div>
  </main>
}
