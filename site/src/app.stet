import ./stage { Stage }
import ./word_form { WordForm }

view Page() {
  <main class="dark">
    <div class="sea"><Stage/></div>
    <div class="helm"><WordForm/></div>
  </main>
}
