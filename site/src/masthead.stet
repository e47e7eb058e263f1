// The bar along the top of the page.
import browser
import icons { Icon }
import router
import widgets/toasts

import ./address
import ./help { HelpDialog }
import ./history { LogbookDialog }
import ./mountain { Grade }
import ./play

action copy_link() {
  skip if running

  if await Clipboard.write("{window.origin}{router.url}") {
    toasts.show("The link is copied. A friend who opens it gets this mountain, still in cloud.")
  } else {
    toasts.show(
      "This browser wouldn't copy the link. It's the one in the address bar.",
      kind: :error,
    )
  }
}

pub view Masthead() {
  var is_logbook_open = false
  var is_help_open = false

  <header class="masthead">
    <p class="name"><Icon name={icons.mountain_snow}/><span>"The Mountain in Cloud"</span></p>
    <nav aria-label="Grades">
      for grade in Grade.all {
        is_current = grade == play.id.grade
        <a
          href={address.of(if is_current { play.id } else { play.logbook.next(grade) })}
          aria-current={if is_current { "page" }}
          data-tip="{grade.summit()} camps, with {grade.ropes + grade.slides} ropes and slides"
        >
          {grade.title}
        </a>
      }
    </nav>
    <div class="tools">
      <button on.click={copy_link()}><Icon name={icons.link}/><span>"Share"</span></button>
      <button on.click={@is_logbook_open = true}>
        <Icon name={icons.book_open}/><span>"Logbook"</span>
      </button>
      <button on.click={@is_help_open = true}>
        <Icon name={icons.circle_question_mark}/><span>"How to play"</span>
      </button>
    </div>
  </header>
  if @is_help_open { <HelpDialog on.close={@is_help_open = false}/> }
  if @is_logbook_open { <LogbookDialog on.close={@is_logbook_open = false}/> }
}
