// Says once that the sea isn't being kept. It has its own line, so that no news can cut it short.
import ../keeping

pub view Warning() {
  var is_showing = false

  task show {
    run while keeping.has_failed

    @is_showing = true
    await sleep(12s)
    @is_showing = false
  }

  if @is_showing {
    <p class="unkept" role="alert">
      "This browser won't keep your sea, so it will be lost when you leave."
    </p>
  }
}
