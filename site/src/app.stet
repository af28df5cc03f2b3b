import ./state
import ./views/grid { Grid }

view Page() {
  <main class="counter">
    <section class="order">
      <Grid/>
    </section>
  </main>
}
