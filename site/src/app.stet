import ./board { Board }
import ./deal { deal }

view Page() {
  <main class="dark">
    <div class="desk"><Board game={deal(1)}/></div>
  </main>
}
