import ./porthole { Porthole }

view Page() {
  <main>
    <h1>"Socks " <small>"in the"</small> " Tumbler"</h1>
    <section class="machine" aria-label="Dryer">
      <div class="door"><Porthole/></div>
    </section>
  </main>
}
