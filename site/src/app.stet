import ./picture { Picture }
import ./play

view Page() {
  <main class="game light grade-{play.id.grade.name}">
    <section class="stage"><Picture/></section>
  </main>
}
