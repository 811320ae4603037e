import widgets/tooltips
import ./advice { advice_for }
import ./basket { Basket }
import ./board { Board }
import ./clothesline { Clothesline }
import ./fingers
import ./help { Help }
import ./keyboard
import ./notices { Notice }
import ./panel { Panel }
import ./porthole { Porthole }
import ./session

view Page() {
  <main
    on.mount={fingers.listen()}
    on.keydown={keyboard.press(event)}
    on.keyup={keyboard.release(event)}
  >
    <h1>"Socks " <small>"in the"</small> " Tumbler"</h1>
    <section class="machine" aria-label="Dryer">
      <Panel/>
      <div class="door">
        <Porthole/>
        <Notice/>
      </div>
    </section>
    <div class="laundry">
      <Clothesline/>
      <p class="advice" role="status">{advice_for(session.current).wording}</p>
      <Basket/>
    </div>
    <Board/>
    <Help/>
    <tooltips.Tooltips/>
  </main>
}
