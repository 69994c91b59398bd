import ./helm { Helm }
import ./stage { Stage }
import ./word_form

view Page() {
  <main class="dark" on.keydown={word_form.take_stray_key(event)}>
    <div class="sea"><Stage/></div>
    <Helm/>
  </main>
}
