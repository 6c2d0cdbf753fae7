import ./scene { Scene }

view Page() {
  <main class="light">
    <Scene/>
  </main>
}
