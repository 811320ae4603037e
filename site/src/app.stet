import ./aiming
import ./basket { Basket }
import ./keyboard
import ./porthole { Porthole }
import ./session

view Page() {
  <main on.keydown={keyboard.press(event)} on.keyup={aiming.release(event.key)}>
    <h1>"Socks " <small>"in the"</small> " Tumbler"</h1>
    <section class="machine" aria-label="Dryer">
      <div class="door">
        <Porthole/>
        if session.current.phase == :ready {
          <button on.click={session.start()}>"Start the dryer"</button>
        }
      </div>
    </section>
    <div class="laundry">
      <Basket/>
    </div>
  </main>
}
