// The socks that are waiting to be tossed.
import icons { Icon }
import ./game { fishing_seconds }
import ./portrait { Portrait }
import ./session

pub view Basket() {
  live socks = session.current.basket()
  live in_hand = session.current.in_hand()
  live pairs = session.current.job.most_pairs()

  <section aria-label="Basket">
    <div class="wicker" class.crowded={@pairs > 6} style.--socks="{2 * @pairs}">
      for id in @socks {
        <button
          class="plain"
          aria-label={session.current.pattern(id).description()}
          aria-pressed={@in_hand == id}
          on.click={session.pick(id)}
        >
          <Portrait pattern={session.current.pattern(id)}/>
          <small>{session.current.pattern(id).fabric.name}</small>
        </button>
      }
      if @socks.is_empty() { <p>"The basket is empty."</p> }
    </div>
    <button
      class="fish"
      class.slim={session.current.job == :shift}
      disabled={not session.can_fish}
      on.click={session.fish_out()}
    >
      <Icon name={icons.undo_2}/>
      "Fish out (−{fishing_seconds} s)"
    </button>
  </section>
}
