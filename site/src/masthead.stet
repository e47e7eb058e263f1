// The bar along the top of the page.
import icons { Icon }

import ./address
import ./mountain { Grade }
import ./play

pub view Masthead() {
  <header class="masthead">
    <p class="name"><Icon name={icons.mountain_snow}/><span>"The Mountain in Cloud"</span></p>
    <nav aria-label="Grades">
      for grade in Grade.all {
        is_current = grade == play.id.grade
        <a
          href={address.of(if is_current { play.id } else { play.logbook.next(grade) })}
          aria-current={if is_current { "page" }}
          data-tip="{grade.summit()} camps, with {grade.ropes + grade.slides} ropes and slides"
        >
          {grade.title}
        </a>
      }
    </nav>
  </header>
}
