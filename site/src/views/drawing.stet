// The handbook's ancestry on tracing paper, over the true plumbing, in a frame that can be zoomed.
import viewport
import extra/zoomable { Zoom, Zoomable }
import ../century { Dig }
import ../picture/blueprint { Blueprint }
import ../picture/sheet
import ../picture/tracing { Tracing }

// The widest window that drawing.css treats as a phone's.
const phone_width = 768

// On a phone, the frame takes at most this much of the window's height. drawing.css is given it.
const frame_percent = 70

// The pixels on each side of the frame: the padding of `.ending` in ending.css, and of `.drawing`
// in drawing.css. If either changes alone, the test of a phone's opening zoom fails.
const frame_margin = 16 + 8

// On a phone, the drawing opens at full size, on the corner where the valve's row begins.
fn opening_zoom(window_width: Int, window_height: Int) -> Zoom {
  if window_width > phone_width { return Zoom() }

  // These are the shares of the drawing that fit in the frame.
  across = F64(window_width - 2 * frame_margin) / F64(sheet.width)
  down = min(1.0, F64(frame_percent) / 100.0 * F64(window_height) / F64(sheet.height))
  scale = 1.0 / min(across, down)

  // The drawing is centered in a box of the frame's width, which in a low frame is wider than it.
  Zoom(scale: scale, x: 0.5 - (1.0 - across) / (2.0 * across * scale), y: down / 2.0)
}

pub view Drawing(dig: Dig, selected: Size?, on.select: Size) {
  var ink = 100
  var zoom = opening_zoom(viewport.width, viewport.height)
  live is_phone = viewport.width <= phone_width

  // A phone may be turned on its side. Its height alone changes as it's scrolled, so that's
  // ignored.
  task fit_the_window {
    restart on min(viewport.width, phone_width + 1)

    @zoom = opening_zoom(viewport.width, viewport.height)
  }

  <section class="paper drawing" aria-label="The drawing">
    if @is_phone {
      <p class="aside">"Drag the drawing to follow the pipes."</p>
    }
    <div class="frame" style.--phone-height="min({sheet.height}px, {frame_percent}svh)">
      <Zoomable
        label="The handbook’s ancestry over the true plumbing"
        zoom={edit @zoom}
        fills={@is_phone}
      >
        <svg
          viewBox="0 0 {sheet.width} {sheet.height}"
          role="img"
          aria-label="Pipes and customs, by year"
        >
          <Blueprint dig={dig}/>
          <g class="overlay" opacity={F64(@ink) / 100.0}>
            <g class="laid">
              <Tracing dig={dig} selected={selected} on.select={on.select(value)}/>
            </g>
          </g>
        </svg>
      </Zoomable>
    </div>
    <div class="key">
      <label>"Tracing paper" <input type="range" min="0" max="100" value={edit @ink}/></label>
      <Legend has_seals={dig.lore.edition.has_theories()}/>
    </div>
  </section>
}

view Legend(has_seals: Bool) {
  <ul class="bare legend">
    <li class="life">"A custom’s life"</li>
    <li class="descent">"Its descent"</li>
    <li class="written">"In a note"</li>
    <li class="believed">"What they believed"</li>
    <li class="really">"The real cause"</li>
    <li class="done">"A deed done"</li>
    if has_seals { <li class="sealed">"A pipe proved"</li> }
  </ul>
}
