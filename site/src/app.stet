import ./hand
import ./scene { Scene }

view Page() {
  <main class="light" on.keydown.escape={hand.put_back()}>
    <Scene/>
  </main>
}
