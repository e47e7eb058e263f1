// Why a line or a march was just refused. This isn't a toast, since those pile up over the camps.

var latest: Text? = none

// Each refusal is drawn afresh, so that a screen reader tells of it even if its words are the same.
var times_refused = 0

pub action refuse(words: Text) {
  restart if running

  @latest = words
  @times_refused += 1
  await next_draw()
  Window.scroll_into_view("refusal")
  await sleep(5s)
  clear()
}

pub fn clear() { @latest = none }

pub view Notice() {
  <div class="notice" role="status">
    if @latest is some(words) {
      <p id="refusal" class="refusal" key={@times_refused}>{words}</p>
    }
  </div>
}
