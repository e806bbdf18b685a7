// Stamps the result across the board, under a shower of the loser's paper. The controls say the
// same in words, so screen readers are spared this.
import ./column { Book }
import ./names

const scrap_count = 36

// The stamp covers some of the numbers, so it goes once finale.css has faded it out.
const stamp_time = 5s

pub view Finale(winner: Book) {
  var is_over = false

  task lift {
    await sleep(stamp_time)
    @is_over = true
  }

  if @is_over { return }

  <div class="finale" aria-hidden="true">
    for scrap in 0..scrap_count {
      <span
        class="scrap book-{winner.rival().name}"
        style.left="{scrap * 37 % 100}%"
        style.animation-delay="{scrap * 53 % 17 * 80}ms"
        style.animation-duration="{2000 + scrap * 29 % 13 * 120}ms"
      ></span>
    }
    <p class="stamp book-{winner.name}">
      <strong>"{names.color(winner)} wins"</strong>
      <small>"The {names.title(winner.rival())} have been disconnected"</small>
    </p>
  </div>
}
