import widgets/tooltips
import ./aiming
import ./basket { Basket }
import ./keyboard
import ./notices { Notice }
import ./panel { Panel }
import ./porthole { Porthole }

view Page() {
  <main on.keydown={keyboard.press(event)} on.keyup={aiming.release(event.key)}>
    <h1>"Socks " <small>"in the"</small> " Tumbler"</h1>
    <section class="machine" aria-label="Dryer">
      <Panel/>
      <div class="door">
        <Porthole/>
        <Notice/>
      </div>
    </section>
    <div class="laundry">
      <Basket/>
    </div>
    <tooltips.Tooltips/>
  </main>
}
